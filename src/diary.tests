// A model of the desk for season.tests, written from NOTES.md and sharing no code with the server.
// Time goes by in shifts: shift 2n is day n, and shift 2n + 1 is its night. Within a night it goes
// by in steps of ten minutes.
import ../share/vocabulary { Prospect, Stage }
import ./crew { march, spectrograph }
import ./history { Happening }

// The clocks change in the nights of April 3 and September 4. These count days as `march` does.
pub table Season | change_day: Int {
  autumn         | 34
  spring         | 188
}

// The real minutes from dusk until an hour, where 25 is 01:00. Midnight is never asked for.
pub fn minute_of(day: Int, hour: Int) -> Int {
  gained = Int(day == Season.autumn.change_day) - Int(day == Season.spring.change_day)
  60 * (hour - 18 + if hour > 24 { gained } else { 0 })
}

// A condition's id, and the minutes at which it began and ended.
pub type Spell = (Int, Int, Int)

// A page is partial until someone has said what the weather was.
pub data Page {
  weather: List<Int> = [],
  came_back: List<Int> = [],
  is_partial: Bool = false,
  signer: Text? = none,
  spells: List<Spell> = [],
  minutes_early: Int = 0,  // how long before dawn it was signed off
}

// The longest run of minutes before the sign-off that had all of these.
pub fn Page.together(self, day: Int, ids: [Int]) -> Int {
  if not ids.all(id => @weather.has(id)) { return 0 }
  var best = 0, run = 0
  for minute in 0..minute_of(day, 31) - @minutes_early by 10 {
    is_broken = @spells.any(spell => {
      ids.has(spell.0) and not @spells.any(it => it.0 == spell.0 and it.1 <= minute < it.2)
    })

    run = if is_broken { 0 } else { run + 10 }
    best = max(best, run)
  }

  best
}

pub data Card {
  number: Int,
  needs: List<Int>,
  first_seen: Int,
  minutes: Int = 60,
  past_minutes: List<Int> = [],
  minutes_at_dusk: Map<Int, Int> = Map(),
  repair_shifts: List<Int> = [],
  repairers: List<Text> = [],
  past_needs: List<List<Int>> = [],  // what each repair needed when the next took its place
  needs_at_dusk: Map<Int, List<Int>> = Map(),  // by day, as noted when each night began
  struck_days: List<Int> = [],  // one for each time that a recurrence was struck out
  is_withdrawn: Bool = false,
  duplicate_of: Int? = none,
  duplicates: List<Int> = [],
}

pub data Diary {
  shift: Int,
  cards: List<Card> = [],
  versions: Map<Int, List<Page>> = Map(),  // by day, with the latest last
  forecasts: Map<Int, Page> = Map(),
}

pub data Tally { stage: Stage = :open, proof_days: List<Int> = [], story: List<Happening> = [] }

pub fn Card.at_dusk(self, day: Int) -> List<Int> { @needs_at_dusk.get(day) else @needs }

fn Card.is_tested_by(self, page: Page, day: Int, repair: Int) -> Bool {
  together = page.together(day, @at_dusk(day) + (@past_needs.get(repair) else @needs))
  together >= (@minutes_at_dusk.get(day) else @minutes)
    and together >= (@past_minutes.get(repair) else @minutes)
}

pub fn Diary.today(self) -> Int { @shift / 2 }
pub fn Diary.latest_night(self) -> Int { (@shift - 1) / 2 }

// The first night after the latest repair from which the present test is always enough. This finds
// out by trying the least that would pass it on each night.
pub fn Diary.counts_from(self, card: Card) -> Int? {
  first = ((try card.repair_shifts.last()) + 1) / 2
  least = Page { weather: card.needs, spells: card.needs.map(id => (id, 0, card.minutes)) }
  for day in reverse first..=@latest_night() {
    if not card.is_tested_by(least, day, card.repair_shifts.size - 1) { return day + 1 }
  }

  first
}

pub fn Diary.page(self, day: Int) -> Page {
  @versions.get(day)?.last() else Page { is_partial: true }
}

pub fn Diary.struck_by(self, day: Int, page: Page) -> List<Int> {
  @page(day).came_back.filter(number => not page.came_back.has(number))
}

pub fn Diary.write(edit self, day: Int, page: Page, is_sign_off: Bool = false) {
  for number in @struck_by(day, page) { @cards[number - 1].struck_days.push(day) }
  edit versions = @versions.get_or_insert(day, [])
  if is_sign_off or versions.last() != page { versions.push(page) }
}

// Lives through each shift again, as the log now tells it.
pub fn Diary.tally(self, card: Card) -> Tally {
  var tally = Tally {}, repairs = 0
  for shift in 2 * card.first_seen..=@shift {
    for _ in card.repair_shifts.filter(it => it == shift) {
      (tally.stage, tally.proof_days) = (:waiting, [])
      tally.story.push(:repaired)
      repairs += 1
    }

    if shift % 2 == 0 { continue }
    (day, page) = (shift / 2, @page(shift / 2))
    is_whole_night = shift < @shift and not card.repair_shifts.has(shift)
    if page.came_back.has(card.number) {
      if tally.stage is not :open { tally.stage = :reopened }
      tally.story.push(:came_back(march(day)))
    } else if tally.stage is not :open
        and is_whole_night
        and page.signer is not none
        and page.signer != card.repairers[repairs - 1]
        and card.is_tested_by(page, day, repairs - 1) {
      tally.proof_days.push(day)
      if tally.stage is :waiting and tally.proof_days.size == 3 {
        tally.stage = :closed
        tally.story.push(:closed(march(day)))
      }
    }
  }

  if card.is_withdrawn and tally.story.is_empty() { tally.stage = :withdrawn }
  tally
}

// Finds out what tonight could do by trying it.
pub fn Diary.prospect(self, card: Card) -> Prospect {
  expected = @forecasts.get(@today()) else Page {}
  as_expected = @after_quiet_night(card, expected)
  if as_expected.stage is :closed { return :closes }
  if as_expected.proof_days.has(@today()) { return :tests }

  arranged = Page {
    weather: expected.weather + [spectrograph],
    spells: expected.spells.filter(it => it.0 != spectrograph),
  }

  if @after_quiet_night(card, arranged).proof_days.has(@today()) { return :within_reach }

  ideal = Page { weather: card.needs + card.at_dusk(@today()) }
  if @after_quiet_night(card, ideal).proof_days.has(@today()) { :needs_weather } else { :too_soon }
}

fn Diary.after_quiet_night(self, card: Card, page: Page) -> Tally {
  var tomorrow = Diary { ..self, shift: 2 * (@today() + 1) }
  tomorrow.write(@today(), Page { ..page, signer: "olga" })
  tomorrow.tally(card)
}
