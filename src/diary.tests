// A model of the desk for season.tests, written from NOTES.md and sharing no code with the server.
// It knows no hours. Time goes by in shifts: shift 2n is day n, and shift 2n + 1 is its night.
import ../share/vocabulary { Prospect, Stage }
import ./crew { march, spectrograph }
import ./history { Happening }

// A page is partial until someone has said what the weather was.
pub data Page {
  weather: List<Int> = [],
  came_back: List<Int> = [],
  is_partial: Bool = false,
  signer: Text? = none,
}

pub data Card {
  number: Int,
  needs: List<Int>,
  first_seen: Int,
  repair_shifts: List<Int> = [],
  repairers: List<Text> = [],
  past_needs: List<List<Int>> = [],  // what each repair needed when the next took its place
  needs_at_dusk: Map<Int, List<Int>> = Map(),  // by day, as noted when each night began
  struck_days: List<Int> = [],  // one for each time that a recurrence was struck out
  is_withdrawn: Bool = false,
}

pub data Diary {
  shift: Int,
  cards: List<Card> = [],
  versions: Map<Int, List<Page>> = Map(),  // by day, with the latest last
  forecasts: Map<Int, List<Int>> = Map(),
}

pub data Tally { stage: Stage = :open, proof_days: List<Int> = [], story: List<Happening> = [] }

fn Card.at_dusk(self, day: Int) -> List<Int> { @needs_at_dusk.get(day) else @needs }

pub fn Diary.today(self) -> Int { @shift / 2 }
pub fn Diary.latest_night(self) -> Int { (@shift - 1) / 2 }

pub fn Diary.page(self, day: Int) -> Page {
  @versions.get(day)?.last() else Page { is_partial: true }
}

pub fn Diary.struck_by(self, day: Int, page: Page) -> List<Int> {
  @page(day).came_back.filter(number => not page.came_back.has(number))
}

pub fn Diary.write(edit self, day: Int, page: Page, is_sign_off: Bool = false) {
  for number in @struck_by(day, page) { @cards[number - 1].struck_days.push(day) }
  edit versions = @versions.get_or_insert(day, [])
  if is_sign_off or versions.last() != page { versions.push(page) }
}

// Lives through each shift again, as the log now tells it.
pub fn Diary.tally(self, card: Card) -> Tally {
  var tally = Tally {}, repairs = 0
  for shift in 2 * card.first_seen..=@shift {
    for _ in card.repair_shifts.filter(it => it == shift) {
      (tally.stage, tally.proof_days) = (:waiting, [])
      tally.story.push(:repaired)
      repairs += 1
    }

    if shift % 2 == 0 { continue }
    (day, page) = (shift / 2, @page(shift / 2))
    is_whole_night = shift < @shift and not card.repair_shifts.has(shift)
    if page.came_back.has(card.number) {
      if tally.stage is not :open { tally.stage = :reopened }
      tally.story.push(:came_back(march(day)))
    } else if tally.stage is not :open
        and is_whole_night
        and card.at_dusk(day).all(id => page.weather.has(id))
        and page.signer is not none
        and page.signer != card.repairers[repairs - 1]
        and (card.past_needs.get(repairs - 1) else card.needs).all(id => page.weather.has(id)) {
      tally.proof_days.push(day)
      if tally.stage is :waiting and tally.proof_days.size == 3 {
        tally.stage = :closed
        tally.story.push(:closed(march(day)))
      }
    }
  }

  if card.is_withdrawn and tally.story.is_empty() { tally.stage = :withdrawn }
  tally
}

// Finds out what tonight could do by trying it.
pub fn Diary.prospect(self, card: Card) -> Prospect {
  expected = @forecasts.get(@today()) else []
  as_expected = @after_quiet_night(card, expected)
  if as_expected.stage is :closed { return :closes }
  if as_expected.proof_days.has(@today()) { return :tests }
  if @after_quiet_night(card, expected + [spectrograph]).proof_days.has(@today()) {
    return :within_reach
  }

  if @after_quiet_night(card, card.needs + card.at_dusk(@today())).proof_days.has(@today()) {
    :needs_weather
  } else {
    :too_soon
  }
}

fn Diary.after_quiet_night(self, card: Card, weather: List<Int>) -> Tally {
  var tomorrow = Diary { ..self, shift: 2 * (@today() + 1) }
  tomorrow.write(@today(), Page { weather, signer: "olga" })
  tomorrow.tally(card)
}
