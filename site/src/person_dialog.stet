// One person's part in a briefing: their chain, whom they heard it from, and whom they told.
import widgets/dialog
import ../../src/coverage { Colleague }
import ../../src/tellings { Entry }
import ./cancel_dialog { CancelButton }
import ./caption { Caption, CaptionTags }
import ./record_table { StatusNote }
import ./chain { Chain }

pub view PersonDialog(person: Colleague, chain: [Colleague], history: [Entry], on.close) {
  live heard = history.filter(entry => entry.listener_id == person.id)
  live told = history.filter(entry => entry.teller_id == person.id)

  <dialog.Dialog aria-label={person.name} on.close={on.close()}>
    <div class="stack details">
      <div class="row">
        <h2>{person.name}</h2>
        <CaptionTags caption={Caption(person)}/>
        <button class="end" autofocus on.click={on.close()}>"Close"</button>
      </div>
      if person.standing.is_covered() { <Chain names={chain.map(it => it.name)}/> }
      if not @heard.is_empty() {
        <h3 class="eyebrow">"Heard it from"</h3>
        <ul class="list heard">
          for entry in @heard { <TellingRow name={entry.teller} entry={entry}/> }
        </ul>
      }
      if not @told.is_empty() {
        <h3 class="eyebrow">"Told"</h3>
        <ul class="list told">
          for entry in @told { <TellingRow name={entry.listener} entry={entry}/> }
        </ul>
      }
    </div>
  </dialog.Dialog>
}

view TellingRow(name: Str, entry: Entry) {
  <li>
    <div><b>{name}</b> <p><StatusNote entry={entry}/></p></div>
    <CancelButton entry={entry}/>
  </li>
}
