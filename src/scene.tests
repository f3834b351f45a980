// The scene that most tests start from, and the steps that several files take in it.
import calls { ExportCall }
import test_tabs { BrowserTab, css }
import server/scenarios { TestClient, wait }
import ../share/call_outcome { CallOutcome }
import ../share/care { Outcome, Slot }
import ../share/conditions { Conditions, Sign }
import ../share/plan { Meals }
import ../share/profile { Backup }
import ./account { joined }
import ./desk { Boarder, checked_in }
import ./diary
import ./entries { tick_off }
import ./kennel { march }
import ./moves { moving }
import ./people { invited }
import ./phone_calls { Callee, DueReason, first_call }

// Ann's Biscuit has been staying since March 1. Sam and Kim are on the staff, and it's Sam who
// takes each step below, unless it says otherwise.
pub data Scene { ann: TestClient, sam: TestClient, kim: TestClient, biscuit: Boarder }

// With these, two refusals, one meal thrown up or one day without play brings a call.
pub const watchful = Conditions { refused_meals: 2, sick_meals: 1, days_without_play: 1 }

pub fn Scene.new(conditions: Conditions, meals: Meals = :two, today: Int = 5) -> Scene {
  (ann, sam, kim) = (joined("ann"), invited("sam", :staff).0, invited("kim", :staff).0)
  biscuit = checked_in(ann, sam, "Biscuit", conditions, meals)
  wait(24h * (today - 1))
  Scene { ann, sam, kim, biscuit }
}

// ## Entries

// Ticks off breakfasts and dinners in turn, from the breakfast of `day`.
pub fn Scene.feed(self, day: Int, outcomes: [Outcome?]) {
  for i, outcome in outcomes {
    if outcome is some(known) {
      tick_off(@sam, @biscuit, day + i / 2, if i % 2 == 0 { :breakfast } else { :dinner }, known)
    }
  }
}

// Kim ticks March 4's afternoon as "Distressed".
pub fn Scene.add_distress(self) { tick_off(@kim, @biscuit, 4, :afternoon_play, :distressed) }

pub fn Scene.move(self, from: (Int, Slot), to: (Int, Slot)) {
  _ = @sam.send(moving(@sam, @biscuit, from, to))
}

pub fn Scene.kim_moves(self, from: (Int, Slot), to: (Int, Slot)) {
  _ = @kim.send(moving(@kim, @biscuit, from, to))
}

// Each entry in Ann's diary, as in "4 dinner: refused by sam. Drank water."
pub fn Scene.written(self) -> List<Text> {
  days = @ann.send(Server.diary.of_stay(@biscuit.stay_id)).days
  days.flat_map(day => copy day.entries).filter_map(it => {
    (outcome, saver) = (try it.tick.outcome, try it.last_saved_by)
    Text("{it.tick.date.day} {it.tick.slot.name}: {outcome.name} by {saver}. {it.note}".trim())
  })
}

// ## Calls

// The reasons on each card in turn.
pub fn Scene.due_reasons(self) -> List<DueReason> {
  @sam.send(Server.phone_calls.due()).flat_map(card => copy card.reasons)
}

// The length of each run for which a call is due.
pub fn Scene.due_runs(self) -> List<Int> { @due_reasons().map(due => due.length) }

// The entries behind each call that's due, as in "1 dinner, 2 breakfast".
pub fn Scene.due_entries(self) -> List<Text> {
  @due_reasons().map(due => {
    due.reason.evidence.map(it => "{it.entry.tick.date.day} {it.entry.tick.slot.name}").join(", ")
  })
}

pub fn Scene.due_signs(self) -> List<Sign> { @due_reasons().map(due => due.reason.condition.sign) }

pub fn Scene.call(self, outcome: CallOutcome = :spoke) { @sam.send(first_call(@sam, outcome)) }

// A call with the reasons under these signs ticked.
pub fn Scene.call_about(
  self,
  signs: [Sign],
  outcome: CallOutcome = :spoke,
  callee: Callee = :owner,
) -> ExportCall<()> {
  ticked = @due_reasons().map(due => due.reason).filter(it => signs.has(it.condition.sign))
  Server.phone_calls.log(@biscuit.stay_id, ticked, outcome, "", callee: callee)
}

// The signs that each call in Ann's diary was about.
pub fn Scene.logged_signs(self) -> List<List<Sign>> {
  diary = @ann.send(Server.diary.of_stay(@biscuit.stay_id))
  diary.calls.map(call => call.reasons.map(it => it.condition.sign))
}

// ## Forms on the page

// Opens the note of a day's breakfast, on today's round unless an earlier day is given.
pub fn Scene.open_note(self, day: Int? = none) -> BrowserTab {
  tab = @sam.open_tab(if day is some(earlier) { "/round?day={march(earlier)}" } else { "/round" })
  tab.click(css("[role=tab]:nth-child(1)"))
  tab.click("Note for Biscuit")
  tab
}

// Goes on from an open note, as far as the press of Move.
pub fn choose_march_3_dinner(tab: BrowserTab) {
  tab.click("Move this entry")
  tab.type("Day", "Wednesday, March 3, 2027")
  tab.click(css("dialog label", text: "Dinner"))
}

// Fills in "Log the call" as having spoken to the owner, or to this backup, and doesn't save it.
pub fn Scene.open_call(self, backup: Backup? = none, note: Str = "") -> BrowserTab {
  tab = @sam.open_tab("/calls")
  tab.click("Log the call about Biscuit")
  if backup is some(rung) { tab.click("The backup, {rung.name}") }
  tab.click(if backup is none { "Spoke to the owner" } else { "Spoke to the backup" })
  if not note.is_empty() { tab.type("What was agreed?", note) }
  tab
}
