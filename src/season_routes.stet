// The job that ends each season, and the route for the reports of past ones.
import json { Json }
import server/http { Request, SignedIn }
import server/jobs
import server/saved_state { Tx }
import server/verbs { Verbs }
import ./circle { Report }
import ./genes { Trait }
import ./harvest { Harvest }
import ./score { VarietyScore }
import ./state { State, database }

pub fn add_routes(edit router: http.Router<Text>) {
  router.read("GET /circles/:id/seasons", list)
  router.background(() => jobs.when_due(database, state => state.season_ends(), end_season))
}

fn end_season(edit state: State, edit tx: Tx, id: Str) { state.end_season(tx, id) }

data ReportView is Json {
  season: Int,
  ended_at: Moment,
  harvests: List<Harvest>,
  seeds_expired: Int,
  lost: List<Trait>,
  points: Int,
  varieties: List<VarietyScore>,
}

fn report_view(season: Int, report: Report) -> ReportView {
  ReportView {
    season,
    ended_at: report.ended_at,
    harvests: report.outcome.harvests,
    seeds_expired: report.outcome.seeds_expired,
    lost: report.outcome.lost,
    points: score.total(report.scores),
    varieties: report.scores,
  }
}

type PageSize = Int where 1 <= it <= 100
data Wanted is http.Query { from: Text = "", limit: PageSize = 10 }

data ReportList { seasons: List<ReportView>, next: Text? }
ReportList is Json { writes_null = true }

fn list(caller: SignedIn<Text>, request: Request, id: Str, wanted: Wanted) -> ReportList {
  database.read(request, state => {
    page = state.reports_of(caller, id, wanted.from, wanted.limit)
    ReportList {
      seasons: page.items.map(((season, report)) => report_view(season, report)),
      next: page.next,
    }
  })
}
