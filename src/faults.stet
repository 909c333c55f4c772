// What the screens read about faults.
import server/backend { Now, User }
import ./account { Byline }
import ./desk { Desk, Summary }
import ./records { Report }
import ./state { State }

pub data FaultFile { summary: Summary, report: Report, reported: Byline }

export query all(_user: User, db: State, now: Now) -> List<Summary> { Desk(db, now).summaries(db) }

export query one(_user: User, db: State, now: Now, number: Int) -> FaultFile {
  saved = desk.fault(db, number)
  FaultFile {
    summary: Desk(db, now).summary(db, number, saved),
    report: saved.report,
    reported: account.byline(db, saved.signed),
  }
}
