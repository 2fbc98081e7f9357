// A small firm for scenes. Mo is the manager. Fay is foreman of North, with Ann and Bo, and Cy is
// foreman of South, with Di and Ed. Mo has written a briefing called Ties.
//
// A scene changes the firm by these methods. It only writes out a call if that call is what it
// tests, as in a race, or with arguments that no method would send.
import calls { Edit, Seen }
import csv
import test_tabs { BrowserTab }
import time
import server/scenarios { TestClient }
import ./briefings { Details, Scope }
import ./crews
import ./helpers {
  account_of, added_crew, close_as, details, invited, invited_manager, signed_in, written,
}
import ./network
import ./people { Profile }
import ./questions { Answer }
import ./reading
import ./sign_off
import ./tellings

// `briefing` is the one that the methods are about.
pub type Firm {
  people: Map<Text, (TestClient, Text)>,
  pub north: Text,
  pub south: Text,
  pub briefing: Text,
}

// Sets up the firm, and plays out these tellings, as `tell` does.
pub fn Firm.new(tellings: Str = "") -> Firm {
  var firm = with_north_staffed()
  for name in ["Cy", "Di", "Ed"] { firm.hire(name, firm.south, is_foreman: name == "Cy") }
  firm.tell(tellings)
  firm
}

// Nobody is on South, and North has Gus too. He's the only one of its four who hasn't been told.
pub fn Firm.of_one_crew() -> Firm {
  var firm = with_north_staffed()
  firm.hire("Gus", firm.north)
  firm.tell("Mo>Fay Fay>Ann Ann>Bo")
  firm
}

// Ties is for North alone, and Hal works here too, on no crew.
pub fn Firm.for_north(tellings: Str = "") -> Firm {
  var firm = Firm()
  firm.hire("Hal", none)
  firm.choose(only([firm.north]))
  firm.tell(tellings)
  firm
}

pub const north_briefed = "Mo>Fay Fay>Ann Fay>Bo"

pub fn only(crew_ids: [Text]) -> Scope { :crews(Set.of(crew_ids)) }

fn with_north_staffed() -> Firm {
  mo = signed_in("admin")
  first = account_of(mo, "admin")
  _ = mo.send(Server.people.update(first.id, Edit.of(first.profile, Profile { name: "Mo" })))
  (north, south) = (added_crew(mo, "North", "Mill Lane"), added_crew(mo, "South", "Dock Road"))

  var firm = Firm { people: Map(), north, south, briefing: written(mo, "Ties") }
  firm.people["Mo"] = (mo, first.id)
  for name in ["Fay", "Ann", "Bo"] { firm.hire(name, north, is_foreman: name == "Fay") }
  firm
}

pub fn Firm.hire(edit self, name: Str, crew_id: Text?, is_foreman: Bool = false) {
  @people[name] = invited(name, crew_id, is_foreman)
}

pub fn Firm.hire_manager(edit self, name: Str) { @people[name] = invited_manager(name) }

pub fn Firm.mark_left(self, name: Str, manager: Str = "Mo") {
  @client(manager).send(Server.people.mark_left(@id(name)))
}

// Other methods still know them by the name that they were hired under.
pub fn Firm.rename(self, name: Str, new_name: Str) {
  @edit_profile(name, was => Profile { ..was, name: new_name })
}

pub fn Firm.move(self, name: Str, crew_id: Text?) {
  @edit_profile(name, was => Profile { ..was, crew_id })
}

pub fn Firm.edit_profile(self, name: Str, edited: fn(Profile) -> Profile) {
  mo = @client("Mo")
  was = mo.send(Server.people.list()).first_where(it => it.id == @id(name))?.profile
    else panic("{name} isn't listed")
  _ = mo.send(Server.people.update(@id(name), Edit.of(was, edited(was))))
}

pub fn Firm.add_crew(self, name: Str) -> Text { added_crew(@client("Mo"), name) }

pub fn Firm.rename_crew(self, id: Str, name: Str) {
  was = @crew_details(id)
  _ = @client("Mo").send(Server.crews.update(id, Edit.of(was, crews.Details { ..was, name })))
}

pub fn Firm.remove_crew(self, id: Str) {
  @client("Mo").send(Server.crews.remove(id, Seen.of(@crew_details(id))))
}

fn Firm.crew_details(self, id: Str) -> crews.Details {
  @client("Mo").send(Server.crews.list()).first_where(it => it.id == id)?.details
    else panic("that crew isn't listed")
}

// Leaving signed them out, so they sign in again.
pub fn Firm.bring_back(edit self, name: Str) {
  @client("Mo").send(Server.people.bring_back(@id(name)))
  @people[name] = (signed_in(name), @id(name))
}

pub fn Firm.client(self, name: Str) -> TestClient { copy @people[name].0 }
pub fn Firm.id(self, name: Str) -> Text { copy @people[name].1 }

// Each person has a browser of their own.
pub fn Firm.open(self, name: Str, address: Str) -> BrowserTab {
  @client(name).open_tab(address, browser: name)
}

// Opens the briefing's screen, or the one that's at `rest` below it.
pub fn Firm.open_briefing(self, name: Str, rest: Str = "") -> BrowserTab {
  @open(name, "/briefings/{@briefing}{rest}")
}

// Plays out tellings such as "Mo>Ann Ann?Bo", in which > is confirmed and ? is left waiting.
pub fn Firm.tell(self, tellings: Str) {
  for word in tellings.words() {
    sign = word.bytes.find_in(ascii_set(">?")) else panic("{word} has no sign")
    (teller, listener) = (word[..sign], word[sign + 1..])
    @record(teller, listener)
    if word[sign] == '>' { @confirm(listener, @telling(teller, listener)) }
  }
}

// The teller has read out the words that a briefing of this title is written with.
pub fn Firm.record(self, teller: Str, listener: Str, title: Str = "Ties") {
  said = Seen.of(details(title).wording)
  @client(teller).send(Server.tellings.record(@briefing, said, Set.of([@id(listener)])))
}

pub fn Firm.confirm(self, name: Str, id: Str) { @client(name).send(Server.tellings.confirm(id)) }

pub fn Firm.deny(self, name: Str, id: Str) { @client(name).send(Server.tellings.deny(id)) }

// Returns the warning that comes before a telling is canceled.
pub fn Firm.impact(self, id: Str) -> tellings.Impact {
  @client("Mo").send(Server.tellings.impact(id))
}

pub fn Firm.cancel(self, name: Str, id: Str) {
  @client(name).send(Server.tellings.cancel(Seen.of(@impact(id))))
}

pub fn Firm.ask(self, name: Str, question: Str) {
  @client(name).send(Server.questions.ask(@briefing, question))
}

pub fn Firm.questions_seen_by(self, name: Str) -> questions.Questions {
  @client(name).send(Server.questions.list(@briefing))
}

// Returns the first question that has these words.
pub fn Firm.asked(self, question: Str) -> questions.Asked {
  @questions_seen_by("Mo").asked.first_where(it => it.text == question)
    else panic("nobody has asked that")
}

// A manager answers that question, or corrects its answer.
pub fn Firm.answer(self, question: Str, text: Str, is_shared: Bool, manager: Str = "Mo") {
  asked = @asked(question)
  change = Edit.of(asked.answer, some(Answer { text, is_shared }))
  _ = @client(manager).send(Server.questions.answer(@briefing, asked.id, change))
}

// Returns the new briefing's id. The methods go on being about `briefing`.
pub fn Firm.write(self, title: Str, due: Str = "", manager: Str = "Mo") -> Text {
  written(@client(manager), title, due)
}

// Mo saves a corrected copy, which is called Ties. Returns its id.
pub fn Firm.write_copy(self, original_id: Text) -> Text {
  @client("Mo").send(Server.briefings.write(original_id, details("Ties")))
}

pub fn Firm.details(self) -> Details {
  @client("Mo").send(Server.briefings.to_edit(@briefing)).details
}

pub fn Firm.choose(self, scope: Scope) { @edit_details("Mo", was => Details { ..was, scope }) }

pub fn Firm.reword(self, wording: briefings.Wording, manager: Str = "Mo") {
  @edit_details(manager, was => Details { ..was, wording })
}

pub fn Firm.set_due(self, due: Str) {
  @edit_details("Mo", was => Details { ..was, due: time.Date.parse(due) })
}

fn Firm.edit_details(self, manager: Str, edited: fn(Details) -> Details) {
  was = @details()
  _ = @client(manager).send(Server.briefings.update(@briefing, Edit.of(was, edited(was))))
}

// Returns how many are covered, as in "2 of 3".
pub fn Firm.figure(self) -> Text {
  tally = @client("Mo").send(Server.reading.briefing(@briefing)).summary.tally
  "{tally.covered()} of {tally.total()}"
}

pub fn Firm.close(self, manager: Str = "Mo") { close_as(@client(manager), @briefing) }

pub fn Firm.reopen(self, manager: Str = "Mo") {
  @client(manager).send(Server.briefings.reopen(@briefing))
}

// Returns the sheet's rows, below its headings.
pub fn Firm.sheet(self) -> List<List<Text>> {
  text = @client("Mo").send(Server.sign_off.sheet(@briefing))
  rows = csv.rows(text, ',') catch _ { panic("the sheet is well formed") }
  rows[1..]
}

pub fn Firm.history(self) -> List<tellings.Entry> {
  @client("Mo").send(Server.network.of_briefing(@briefing)).history
}

// Returns the id of the latest telling between these two.
pub fn Firm.telling(self, teller: Str, listener: Str) -> Text {
  @history().last_where(it => it.teller_id == @id(teller) and it.listener_id == @id(listener))?.id
    else panic("{teller} hasn't told {listener}")
}
