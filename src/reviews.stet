// The routes that list a wedding's gaps, and take the lead's review of one.
import error
import json { Json }
import server/http { Request, Response, SignedIn }
import server/private_rows { Private }
import server/verbs { Verbs }
import ./access
import ./corrections
import ./counters { Span }
import ./gaps { Kind }
import ./paging { PageSize }
import ./sequence { Frame }
import ./state { database, Note, Review, Subject, Verdict }
import ./survey { Finding }

pub fn add_routes(edit router: http.Router<Text>) {
  router.read("GET /weddings/:wedding/gaps", list)
  router.write("PUT /weddings/:wedding/gaps/:gap/review", review)
}

data ReviewView is Json { verdict: Verdict, note: Text, reviewed_at: Moment }

fn review_view(saved: Review) -> ReviewView {
  ReviewView { verdict: saved.verdict, note: saved.note, reviewed_at: saved.reviewed_at }
}

data GapView {
  id: Text,
  camera: Text,
  kind: Kind,
  missing_frames: Int,
  missing: List<Span>,
  before: Frame,
  after: Frame,
  review: ReviewView?,
  outdated: Bool,
}

fn view(finding: Finding) -> GapView {
  GapView {
    id: finding.id,
    camera: finding.camera,
    kind: finding.gap.kind,
    missing_frames: counters.count(finding.gap.missing),
    missing: finding.gap.missing,
    before: finding.gap.before,
    after: finding.gap.after,
    review: finding.review.map(saved => review_view(saved)),
    outdated: finding.is_outdated,
  }
}

data Wanted is http.Query {
  kind: Kind? = none,
  open: Bool? = none,
  from: Size = 0,
  limit: PageSize = 100,
}

data GapPage { gaps: List<GapView>, next: Int? }
GapPage is Json { writes_null = true }

fn list(caller: SignedIn<Text>, request: Request, wedding: Str, wanted: Wanted) -> GapPage {
  database.read(request, state => {
    findings = survey.findings(state, access.viewer_for(state, caller, wedding, :see_pictures))
    page = paging.page(findings.size, wanted.from, wanted.limit, at => {
      finding = findings[at]
      if wanted.kind is some(kind) and kind != finding.gap.kind { return none }
      if wanted.open is some(is_open) and is_open != finding.is_open() { return none }
      view(finding)
    })

    GapPage { gaps: page.items, next: page.next }
  })
}

data NewReview is Json { verdict: Verdict, note: Note = "" }

fn review(
  caller: SignedIn<Text>,
  request: Request,
  wedding: Str,
  gap: Str,
  new: NewReview,
) -> Response {
  // A survey is too slow to make other writers wait for. A card that's listed or corrected before
  // the review is saved has the same effect as it would just after.
  subject = database.read(request, state => {
    viewer = access.viewer_for(state, caller, wedding, :manage)
    findings = survey.findings(state, viewer)
    found = error.found(findings.first_where(finding => finding.id == gap))
    Subject {
      camera: found.camera,
      gap: found.gap,
      corrections_seen: corrections.count(state, viewer),
    }
  })

  database.write(request, caller, (state, tx) => {
    viewer = access.writer_for(state, tx, wedding, :manage)
    earlier = state.reviews.get(viewer.key(gap))
    saved = Review {
      verdict: new.verdict,
      note: new.note,
      reviewed_at: tx.now,
      subject,
      searched_since: if earlier is some(row) { viewer.open(row).search_began_at() } else { none },
    }

    state.reviews.put(viewer.key(gap), Private(wedding, saved))
    http.json_of(200, review_view(saved))
  })
}
