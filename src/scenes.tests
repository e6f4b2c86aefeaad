// Helpers that take a consultation through each of its stages.
import calls { Edit, Seen }
import time { Date }
import server/scenarios { TestClient }
import ../share/excerpt { keeping }
import ../share/places { Place, Placed }
import ./approvals
import ./clients { id_of, invited, joined, signed_in }
import ./confirming
import ./consultations { Details, Wording }
import ./paragraphs { Proposal }
import ./points { NewPoint }
import ./publishing
import ./quoting
import ./recording { NewRecord }
import ./saved_rows { Consent, Passage }
import ./sorting { StaffPoint }
import ./themes { Writing }

// What a screen says when it stops a press, unless it has words of its own for that.
pub const not_saved =
  "That wasn't saved, because this has changed since you opened it. Please check it and try again."

// ## Opening a consultation, and raising points

// A scene starts at 10 pm on 1 March 2027, New Zealand time.
pub fn march(day: Int) -> Date { Date.of(2027, 3, day) else panic("March has no such day") }

pub fn river_plan(last_day: Int = 12) -> Details {
  Details {
    title: "River plan",
    question: "How should we care for the awa?",
    last_day: march(last_day),
  }
}

pub const tuna = "The tuna are gone from our awa, and we do not support another outfall at Te Puna."
pub const drains = "Stormwater runs straight into the swimming hole."
pub const parking = "Parking outside the kura is dangerous."

// A consultation, and the staff member who runs it.
pub data Scene { id: Text, staff: TestClient }

pub fn opened_by(staff: TestClient, asked: Details = river_plan()) -> Scene {
  Scene { id: staff.send(Server.consultations.open(asked)), staff }
}

// Returns a consultation, Hine, who has raised points 1 and 3, and Tama, who has raised point 2.
pub fn with_points() -> (Scene, TestClient, TestClient) {
  scene = opened_by(signed_in("admin"))
  (hine, tama) = (joined("Hine"), joined("Tama"))
  _ = hine.send(raising(scene.id, tuna, speaks_for: "Te Puna Marae"))
  _ = tama.send(raising(scene.id, drains))
  _ = hine.send(raising(scene.id, parking))
  (scene, hine, tama)
}

pub fn raising(
  id: Str,
  text: Str,
  speaks_for: Str = "",
  asked: Details = river_plan(),
) -> calls.ExportCall<Int> {
  Server.points.raise(id, seen_wording(asked), NewPoint { text, speaks_for })
}

fn seen_wording(asked: Details) -> Seen<Wording> {
  Seen.of(Wording { title: asked.title, question: asked.question })
}

// ## Records

pub const tuna_gone = "The tuna are gone from our awa."
pub const at_the_marae = "Hui at Te Puna Marae"

// Returns a consultation that the clerk runs, and Hine and Tama, who have raised no points.
pub fn at_hui() -> (Scene, TestClient, TestClient) {
  (opened_by(invited("clerk", :staff).0), joined("Hine"), joined("Tama"))
}

// What they said yesterday.
pub fn said_by(speaker_name: Str, text: Str = tuna_gone) -> NewRecord {
  day = Date.of(2027, 2, 28) else panic("February has that day")
  NewRecord { text, speaker_name, speaks_for: "", occasion: at_the_marae, day }
}

pub fn recording_call(id: Str, heard: NewRecord) -> calls.ExportCall<Int> {
  Server.recording.record(id, seen_wording(river_plan()), heard)
}

pub fn make_record(scene: Scene, heard: NewRecord) -> Int {
  scene.staff.send(recording_call(scene.id, heard))
}

// Staff record it, and link it to this person's account.
pub fn make_linked_record(scene: Scene, name: Str, text: Str = tuna_gone) -> Int {
  make_record(scene, NewRecord {
    ..said_by(name, text: text),
    account_id: id_of(scene.staff, name),
  })
}

pub fn link_as(staff: TestClient, id: Str, number: Int, name: Str) {
  staff.send(Server.recording.link(id, number, id_of(staff, name)))
}

pub fn correcting(
  id: Str,
  number: Int,
  text: Str,
  was: Str = tuna_gone,
  speaks_for: Str = "",
) -> calls.ExportCall<NewPoint> {
  edited = Edit.of(NewPoint { text: was, speaks_for: "" }, NewPoint { text, speaks_for })
  Server.confirming.correct(id, number, edited)
}

// ## Sorting and responding

pub fn seen_by_staff(scene: Scene, number: Int) -> StaffPoint {
  scene.staff.send(Server.sorting.list(scene.id))[number - 1]
}

pub fn put(scene: Scene, number: Int, to: Place) {
  point = seen_by_staff(scene, number)
  seen = Placed(number, point.place, point.record?.confirmation)
  scene.staff.send(Server.sorting.move(scene.id, Seen.of([seen]), to))
}

pub fn rewrite(scene: Scene, theme_id: Str, change: fn(edit Writing)) {
  was = scene.staff.send(Server.themes.one(scene.id, theme_id)).writing
  var writing = copy was
  change(edit writing)
  _ = scene.staff.send(Server.themes.write(scene.id, theme_id, Edit.of(was, writing)))
}

// Puts these points under a new theme that has a response, and returns its id.
pub fn answer_points(
  scene: Scene,
  numbers: [Int],
  title: Str = "Water",
  response: Str = "We will not build it.",
) -> Text {
  theme_id = scene.staff.send(Server.themes.add(scene.id, title))
  rewrite(scene, theme_id, writing => { writing.response = response })
  for number in numbers { put(scene, number, :in_theme(theme_id)) }
  theme_id
}

// After `with_points`, this answers points 1 and 2, sets point 3 aside, and returns the theme's id.
pub fn account_for_all(scene: Scene) -> Text {
  put(scene, 3, :set_aside("Passed to the roading team."))
  answer_points(scene, [1, 2])
}

// ## Quoting

pub const tuna_quoted = "[…] we do not support another outfall […]"

// Staff ask to quote a point that's in a theme, or change its quotation. A new one keeps every
// word.
pub fn quote(scene: Scene, number: Int, change: fn(edit Passage) = add_lead_in) {
  was = seen_by_staff(scene, number).passage
  var passage = copy was
  change(edit passage)
  _ = scene.staff.send(Server.quoting.save(scene.id, number, Edit.of(was, passage)))
}

pub fn add_lead_in(edit passage: Passage) { passage.lead_in = "We heard:" }

pub fn unquote(scene: Scene, number: Int) {
  seen = seen_by_staff(scene, number).quotation?.current else panic("it isn't quoted")
  scene.staff.send(Server.quoting.remove(scene.id, number, Seen.of(seen)))
}

// Opens a consultation whose only point is this author's, answers it under "Water", and asks to
// quote all of it. Returns the theme's id too.
pub fn with_quoted_point(
  staff: TestClient,
  author: TestClient,
  text: Str = "The weir is unsafe.",
  lead_in: Str = "One said",
  asked: Details = river_plan(),
) -> (Scene, Text) {
  scene = opened_by(staff, asked: asked)
  number = author.send(raising(scene.id, text, asked: asked))
  water = answer_points(scene, [number], response: "We will fix the weir.")
  quote(scene, number, passage => { passage.lead_in = lead_in })
  (scene, water)
}

// Accounts for every point, asks to quote Hine's first, and returns its theme's id.
pub fn ask_hine(scene: Scene) -> Text {
  water = account_for_all(scene)
  quote(scene, 1, passage => {
    passage = Passage {
      lead_in: "One marae said:",
      kept: keeping("........xxxxxx..."),
      follow_on: "Others agreed.",
    }
  })

  water
}

pub fn shown_to(scene: Scene, author: TestClient, number: Int = 1) -> Proposal {
  point = author.send(Server.points.mine(scene.id)).first_where(it => it.number == number)
  point?.quotation?.current else panic("it isn't quoted")
}

// Its author approves or declines a quotation, as it's now worded.
pub fn set_consent(scene: Scene, author: TestClient, consent: Consent, number: Int = 1) {
  seen = Seen.of(shown_to(scene, author, number: number))
  author.send(match consent {
    :approved(credit) => Server.approvals.approve(scene.id, number, seen, credit)
    :declined(note) => Server.approvals.decline(scene.id, number, seen, note)
    :waiting => panic("only staff can put a quotation back to waiting")
  })
}

// The consent to each of a consultation's quotations, in the order of their points.
pub fn consents(staff: TestClient, id: Str) -> List<Consent> {
  staff.send(Server.sorting.list(id)).filter_map(point => point.quotation?.current.consent)
}

// ## Publishing

// Does all that the report needs, and returns its one theme's id.
pub fn get_ready(scene: Scene, hine: TestClient) -> Text {
  water = ask_hine(scene)
  set_consent(scene, hine, :approved("Hine"))
  scene.staff.send(Server.consultations.close_now(scene.id))
  water
}

// The call that staff would make if they read the report now.
pub fn publishing_call(scene: Scene) -> calls.ExportCall<()> {
  version = scene.staff.send(Server.publishing.preview(scene.id)).version
  Server.publishing.publish(scene.id, Seen.of(version))
}

// Returns why it was refused, or "" if it's now published.
pub fn try_to_publish(scene: Scene) -> Text {
  scene.staff.send(publishing_call(scene)) catch refusal { return refusal.message }
  ""
}
