// A small firm for scenes. Mo is the manager. Fay is foreman of North, with Ann and Bo, and Cy is
// foreman of South, with Di and Ed. Mo has written a briefing called Ties.
import calls { Edit, Seen }
import csv
import test_tabs { BrowserTab }
import server/scenarios { TestClient }
import ./briefings { Details, Scope }
import ./crews
import ./helpers {
  account_of, added_crew, close_as, details, invited, invited_manager, signed_in, written,
}
import ./network
import ./people { Profile }
import ./questions { Answer }
import ./reading
import ./sign_off
import ./tellings

// `briefing` is the one that the methods are about.
pub type Firm {
  people: Map<Text, (TestClient, Text)>,
  pub north: Text,
  pub south: Text,
  pub briefing: Text,
}

// Sets up the firm, and plays out these tellings, as `tell` does.
pub fn Firm.new(tellings: Str = "") -> Firm {
  var firm = with_north_staffed()
  for name in ["Cy", "Di", "Ed"] { firm.hire(name, firm.south, is_foreman: name == "Cy") }
  firm.tell(tellings)
  firm
}

// Nobody is on South, and North has Gus too. He's the only one of its four who hasn't been told.
pub fn Firm.of_one_crew() -> Firm {
  var firm = with_north_staffed()
  firm.hire("Gus", firm.north)
  firm.tell("Mo>Fay Fay>Ann Ann>Bo")
  firm
}

// Ties is for North alone, and Hal works here too, on no crew.
pub fn Firm.for_north(tellings: Str = "") -> Firm {
  var firm = Firm()
  firm.hire("Hal", none)
  firm.choose(only([firm.north]))
  firm.tell(tellings)
  firm
}

pub const north_briefed = "Mo>Fay Fay>Ann Fay>Bo"

pub fn only(crew_ids: [Text]) -> Scope { :crews(Set.of(crew_ids)) }

fn with_north_staffed() -> Firm {
  mo = signed_in("admin")
  first = account_of(mo, "admin")
  _ = mo.send(Server.people.update(first.id, Edit.of(first.profile, Profile { name: "Mo" })))
  (north, south) = (added_crew(mo, "North", "Mill Lane"), added_crew(mo, "South", "Dock Road"))

  var firm = Firm { people: Map(), north, south, briefing: written(mo, "Ties") }
  firm.people["Mo"] = (mo, first.id)
  for name in ["Fay", "Ann", "Bo"] { firm.hire(name, north, is_foreman: name == "Fay") }
  firm
}

pub fn Firm.hire(edit self, name: Str, crew_id: Text?, is_foreman: Bool = false) {
  @people[name] = invited(name, crew_id, is_foreman)
}

pub fn Firm.hire_manager(edit self, name: Str) { @people[name] = invited_manager(name) }

pub fn Firm.mark_left(self, name: Str) { @client("Mo").send(Server.people.mark_left(@id(name))) }

// Other methods still know them by the name that they were hired under.
pub fn Firm.rename(self, name: Str, new_name: Str) {
  @edit_profile(name, was => Profile { ..was, name: new_name })
}

pub fn Firm.move(self, name: Str, crew_id: Text?) {
  @edit_profile(name, was => Profile { ..was, crew_id })
}

fn Firm.edit_profile(self, name: Str, edited: fn(Profile) -> Profile) {
  mo = @client("Mo")
  was = mo.send(Server.people.list()).first_where(it => it.id == @id(name))?.profile
    else panic("{name} isn't listed")
  _ = mo.send(Server.people.update(@id(name), Edit.of(was, edited(was))))
}

pub fn Firm.rename_crew(self, id: Str, name: Str) {
  was = @crew_details(id)
  _ = @client("Mo").send(Server.crews.update(id, Edit.of(was, crews.Details { ..was, name })))
}

pub fn Firm.remove_crew(self, id: Str) {
  @client("Mo").send(Server.crews.remove(id, Seen.of(@crew_details(id))))
}

fn Firm.crew_details(self, id: Str) -> crews.Details {
  @client("Mo").send(Server.crews.list()).first_where(it => it.id == id)?.details
    else panic("that crew isn't listed")
}

// Leaving signed them out, so they sign in again.
pub fn Firm.bring_back(edit self, name: Str) {
  @client("Mo").send(Server.people.bring_back(@id(name)))
  @people[name] = (signed_in(name), @id(name))
}

pub fn Firm.client(self, name: Str) -> TestClient { copy @people[name].0 }
pub fn Firm.id(self, name: Str) -> Text { copy @people[name].1 }

// Each person has a browser of their own.
pub fn Firm.open(self, name: Str, address: Str) -> BrowserTab {
  @client(name).open_tab(address, browser: name)
}

// Opens the briefing's screen, or the one that's at `rest` below it.
pub fn Firm.open_briefing(self, name: Str, rest: Str = "") -> BrowserTab {
  @open(name, "/briefings/{@briefing}{rest}")
}

// Plays out tellings such as "Mo>Ann Ann?Bo", in which > is confirmed and ? is left waiting.
pub fn Firm.tell(self, tellings: Str) {
  for word in tellings.words() {
    sign = word.bytes.find_in(ascii_set(">?")) else panic("{word} has no sign")
    (teller, listener) = (word[..sign], word[sign + 1..])
    @record(teller, listener)
    if word[sign] == '>' { @confirm(listener, @telling(teller, listener)) }
  }
}

pub fn Firm.record(self, teller: Str, listener: Str) {
  said = Seen.of(details("Ties").wording)
  @client(teller).send(Server.tellings.record(@briefing, said, Set.of([@id(listener)])))
}

pub fn Firm.confirm(self, name: Str, id: Str) { @client(name).send(Server.tellings.confirm(id)) }

pub fn Firm.cancel(self, name: Str, id: Str) {
  impact = @client("Mo").send(Server.tellings.impact(id))
  @client(name).send(Server.tellings.cancel(Seen.of(impact)))
}

pub fn Firm.ask(self, name: Str, question: Str) {
  @client(name).send(Server.questions.ask(@briefing, question))
}

// Returns the question that has these words.
pub fn Firm.asked(self, question: Str) -> questions.Asked {
  listed = @client("Mo").send(Server.questions.list(@briefing))
  listed.asked.first_where(it => it.text == question) else panic("nobody has asked that")
}

// A manager answers that question, or corrects its answer.
pub fn Firm.answer(self, question: Str, text: Str, is_shared: Bool, manager: Str = "Mo") {
  asked = @asked(question)
  change = Edit.of(asked.answer, some(Answer { text, is_shared }))
  _ = @client(manager).send(Server.questions.answer(@briefing, asked.id, change))
}

pub fn Firm.details(self) -> Details {
  @client("Mo").send(Server.briefings.to_edit(@briefing)).details
}

pub fn Firm.choose(self, scope: Scope) {
  was = @details()
  _ = @client("Mo").send(Server.briefings.update(@briefing, Edit.of(was, Details { ..was, scope })))
}

pub fn Firm.reword(self, wording: briefings.Wording, manager: Str) {
  was = @details()
  change = Edit.of(was, Details { ..was, wording })
  _ = @client(manager).send(Server.briefings.update(@briefing, change))
}

// Returns how many are covered, as in "2 of 3".
pub fn Firm.figure(self) -> Text {
  tally = @client("Mo").send(Server.reading.briefing(@briefing)).summary.tally
  "{tally.covered()} of {tally.total()}"
}

pub fn Firm.close(self) { close_as(@client("Mo"), @briefing) }
pub fn Firm.reopen(self) { @client("Mo").send(Server.briefings.reopen(@briefing)) }

// Returns the sheet's rows, below its headings.
pub fn Firm.sheet(self) -> List<List<Text>> {
  text = @client("Mo").send(Server.sign_off.sheet(@briefing))
  rows = csv.rows(text, ',') catch _ { panic("the sheet is well formed") }
  rows[1..]
}

pub fn Firm.history(self) -> List<tellings.Entry> {
  @client("Mo").send(Server.network.of_briefing(@briefing)).history
}

// Returns the id of the latest telling between these two.
pub fn Firm.telling(self, teller: Str, listener: Str) -> Text {
  @history().last_where(it => it.teller_id == @id(teller) and it.listener_id == @id(listener))?.id
    else panic("{teller} hasn't told {listener}")
}
