// The routes for each camera's sequence.
import error
import json { Json }
import server/http { Request, Response, SignedIn, WithSlashes }
import server/private_rows { Private }
import server/verbs { Verbs }
import ./access
import ./counters { LastCounter, Turn }
import ./gaps
import ./paging { PageSize }
import ./sequence { Frame }
import ./state { camera_name, database }
import ./survey { Camera }

pub fn add_routes(edit router: http.Router<Text>) {
  router.read("GET /weddings/:wedding/cameras", list)
  router.read("GET /weddings/:wedding/cameras/:camera*/frames", list_frames)
  router.write("PUT /weddings/:wedding/cameras/:camera*", set_last_counter)
}

data Wanted is http.Query { from: Size = 0, limit: PageSize = 100 }

// How the counter got to a frame from the one before it.
data StepView { turn: Turn, missing_frames: Int }

fn step_to(camera: Camera, position: Int) -> StepView? {
  if position == 0 { return none }
  (before, after) = (camera.frames[position - 1], camera.frames[position])
  step = gaps.step_between(before, after, camera.last_counter)
  StepView { turn: step.turn, missing_frames: counters.count(step.missing) }
}

data CameraView {
  camera: Text,
  last_counter: Int,
  frames: Int,
  mirrored_frames: Int,
  missing_frames: Int,
  rollovers: Int,
  resets: Int,
  first_frame: Frame,
  last_frame: Frame,
}

fn view(camera: Camera) -> CameraView {
  frames = camera.frames
  var steps = List<StepView>()
  for position in 0..frames.size { steps.push(step_to(camera, position) else continue) }

  CameraView {
    camera: camera.name,
    last_counter: camera.last_counter,
    frames: frames.size,
    mirrored_frames: frames.count(frame => frame.cards.size > 1),
    missing_frames: steps.sum(step => step.missing_frames),
    rollovers: steps.count(step => step.turn is :rollover),
    resets: steps.count(step => step.turn is :reset),
    first_frame: frames[0],
    last_frame: frames[frames.size - 1],
  }
}

data CameraPage { cameras: List<CameraView>, next: Int? }
CameraPage is Json { writes_null = true }

fn list(caller: SignedIn<Text>, request: Request, wedding: Str, wanted: Wanted) -> CameraPage {
  database.read(request, state => {
    cameras = survey.cameras(state, access.viewer_for(state, caller, wedding, :see_pictures))
    page = paging.page(cameras.size, wanted.from, wanted.limit, at => view(cameras[at]))
    CameraPage { cameras: page.items, next: page.next }
  })
}

data FrameView { counter: Int, captured_at: Moment, cards: List<Text>, step: StepView? }
data FramePage { frames: List<FrameView>, next: Int? }
FramePage is Json { writes_null = true }

fn list_frames(
  caller: SignedIn<Text>,
  request: Request,
  wedding: Str,
  camera: WithSlashes,
  wanted: Wanted,
) -> FramePage {
  database.read(request, state => {
    viewer = access.viewer_for(state, caller, wedding, :see_pictures)
    found = error.found(survey.camera(state, viewer, camera_name(camera.text)))
    page = paging.page(found.frames.size, wanted.from, wanted.limit, at => {
      Frame { counter, captured_at, cards } = found.frames[at]
      FrameView { counter, captured_at, cards, step: step_to(found, at) }
    })

    FramePage { frames: page.items, next: page.next }
  })
}

data Setting is Json { last_counter: LastCounter }

fn set_last_counter(
  caller: SignedIn<Text>,
  request: Request,
  wedding: Str,
  camera: WithSlashes,
  setting: Setting,
) -> Response {
  database.write(request, caller, (state, tx) => {
    viewer = access.writer_for(state, tx, wedding, :manage)
    name = camera_name(camera.text)
    highest = error.found(survey.highest_counter(state, viewer, name))
    if highest > setting.last_counter {
      fail error.conflict("the camera has counted to {highest}", code: "counted_higher")
    }

    state.last_counters.put(viewer.key(name), Private(wedding, setting.last_counter))
    http.empty(204)
  })
}
