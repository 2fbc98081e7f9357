// Inviting someone, and what a manager can do to their account.
import editing { Draft }
import icons { Icon }
import widgets/dialog
import widgets/menus { MenuItem }
import widgets/toasts
import ../../src/crews
import ../../src/people { Account, Profile }
import ./layout { DialogButtons, Field }

pub view InviteDialog(all_crews: [crews.Listed], on.close) {
  var draft = Draft<Profile>.blank()

  fn invite(email: Text, profile: Profile) {
    await Server.people.invite(email, profile)
    toasts.show("An invitation is on its way to {email}.", kind: :success)
    await on.close()
  }

  <dialog.Dialog aria-label="Invitation" on.close={on.close()}>
    <form edits={edit @draft} key={1} on.submit={await invite(form)}>
      <h2>"Invite someone"</h2>
      <ProfileFields profile={edit @draft} all_crews={all_crews}/>
      <Field label="Email" name="email" type="email" required autocomplete="off"/>
      <p class="muted">"They choose their own password, so nobody can confirm for them."</p>
      <DialogButtons accept="Send the invitation" on.cancel={on.close()}/>
    </form>
  </dialog.Dialog>
}

view ProfileDialog(account: Account, all_crews: [crews.Listed], on.close) {
  var draft = Draft.of(account.profile)

  <dialog.Dialog aria-label="Edit {account.profile.name}" on.close={on.close()}>
    <form
      edits={edit @draft}
      key={account.id}
      on.submit={
        await Server.people.update(account.id, form)
        await on.close()
      }
    >
      <h2>"Edit {account.profile.name}"</h2>
      <ProfileFields profile={edit @draft} all_crews={all_crews}/>
      <DialogButtons accept="Save" on.cancel={on.close()}/>
    </form>
  </dialog.Dialog>
}

view ProfileFields(edit profile: Draft<Profile>, all_crews: [crews.Listed]) {
  <Field label="Full name" value={edit @profile.name} required autocomplete="off"/>
  <div>
    <label>
      "Their crew"
      <select value={edit @profile.crew_id}>
        <option value="">"No crew"</option>
        for crew in all_crews { <option value={crew.id}>{crew.details.name}</option> }
      </select>
    </label>
  </div>
  <label><input type="checkbox" checked={edit @profile.is_foreman}/> "Foreman of that crew"</label>
}

pub view PersonActions(account: Account, all_crews: [crews.Listed]) {
  var is_editing = false

  <menus.Menu class="ghost icon" aria-label="Change {account.profile.name}">
    view label() { <Icon name={icons.ellipsis}/> }
    <MenuItem on.click={@is_editing = true}>"Edit name and crew"</MenuItem>
    if account.status is :left {
      <MenuItem on.click={Server.people.bring_back(account.id)}>"Bring them back"</MenuItem>
    } else if not account.is_me {
      if account.role is :manager {
        <MenuItem on.click={Server.people.set_role(account.id, :worker)}>"Make a worker"</MenuItem>
      } else {
        <MenuItem on.click={promote(account)}>"Make a safety manager"</MenuItem>
      }
      if account.status is :invited {
        <MenuItem on.click={invite_again(account)}>"Send a new invitation"</MenuItem>
        <MenuItem on.click={Server.people.withdraw(account.id)}>"Withdraw the invitation"</MenuItem>
      } else {
        <MenuItem on.click={mark_left(account)}>"Mark as left"</MenuItem>
      }
    }
  </menus.Menu>
  if @is_editing {
    <ProfileDialog account={account} all_crews={all_crews} on.close={@is_editing = false}/>
  }
}

action promote(account: Account) {
  overlap if running

  question = "Make {account.profile.name} a safety manager?"
  detail = "A manager can demote or disable any other, including you."
  if await dialog.confirm(question, detail, accept: "Make them a manager") {
    await Server.people.set_role(account.id, :manager)
  }
}

action invite_again(account: Account) {
  overlap if running

  await Server.people.invite_again(account.id)
  toasts.show("A new invitation is on its way to {account.email}.", kind: :success)
}

action mark_left(account: Account) {
  overlap if running

  question = "Has {account.profile.name} left the firm?"
  detail = "They'll be signed out and taken off their crew. What they told others still counts."
  if await dialog.confirm(question, detail, accept: "They've left", is_destructive: true) {
    await Server.people.mark_left(account.id)
  }
}
