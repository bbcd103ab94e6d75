// A camera that remembers what really happened, so that a survey of its cards can be marked.
import ./counters { Counter, LastCounter }
import ./sequence { Frame }

// What a photographer does with it.
pub type Event =
  | shoot(frames: u8, seconds_apart: Pace)
  | shoot_and_delete(frames: u8)
  | delete_some(one_in: Spacing, from: Slots)
  | rest(minutes: Minutes)
  | swap_card
  | swap_first_card_only
  | swap_card_and_reset
  | swap_card_and_lose(lost: Slots)
  | switch_mirroring
  | set_format(Format)
  | set_clock_back(seconds: Setback)

pub type Pace = Int where 0 <= it <= 3
pub type Spacing = Int where 2 <= it <= 9
pub type Setback = Int where 1 <= it <= 7_200
pub type Minutes = Int where 1 <= it <= 20

// The camera has two slots, and the second is for a mirror.
pub type Slots = first | mirror | both

// `raw_then_jpeg` writes RAW to the first card, and JPEG to a mirror that rounds times down to two
// seconds.
pub type Format = jpeg | raw_and_jpeg | raw_then_jpeg

pub data File { card: Text, kind: Text, second: Int }

// One press of the shutter. `files` are those that reach the service.
pub data Press { counter: Counter, resets_before: Int, setbacks_before: Int, files: List<File> }

pub type Camera {
  pub readonly last: LastCounter,
  pub readonly presses: List<Press> = [],
  first: Counter,  // what it rolls over to
  counter: Counter,
  resets: Int = 0,
  setbacks: Int = 0,
  second: Int = 0,
  card: Int = 0,
  mirror: Int = 0,
  is_mirroring: Bool = false,
  format: Format = :jpeg,
}

pub data Model { rolls_at_999: Bool, rolls_to_0: Bool, frames_before_rollover: u8 }

pub fn Camera.new(model: Model) -> Camera {
  last = if model.rolls_at_999 { 999 } else { 9_999 }
  Camera {
    last,
    first: if model.rolls_to_0 { 0 } else { 1 },
    counter: last - Int(model.frames_before_rollover),
  }
}

pub fn Camera.apply(edit self, event: Event) {
  @second += 10
  match event {
    :shoot(frames, pace) => for _ in 0..frames {
      @press(@new_files())
      @second += pace
    }
    :shoot_and_delete(frames) => {
      for _ in 0..frames {
        @press([])
        @second += 1
      }

      @press(@new_files())
    }
    :delete_some(one_in, slots) => @remove_files(slots, one_in)
    :rest(minutes) => @second += 60 * minutes
    :swap_card => @swap_cards()
    :swap_first_card_only => @card += 1
    :swap_card_and_reset => {
      @swap_cards()
      @counter = 0
      @resets += 1
      @press(@new_files())
    }
    :swap_card_and_lose(slots) => {
      @remove_files(slots, 1)
      @swap_cards()
    }
    :switch_mirroring => @is_mirroring = not @is_mirroring
    :set_format(format) => @format = format
    :set_clock_back(seconds) => {
      @second -= seconds
      @setbacks += 1
    }
  }
}

fn Camera.swap_cards(edit self) {
  @card += 1
  @mirror += 1
}

fn Camera.press(edit self, take files: List<File>) {
  @counter = if @counter == @last { @first } else { @counter + 1 }
  @presses.push(Press {
    counter: @counter,
    resets_before: @resets,
    setbacks_before: @setbacks,
    files,
  })
}

fn Camera.cards_in(self, slots: Slots) -> List<Text> {
  match slots {
    :first => ["card {@card}"]
    :mirror => ["mirror {@mirror}"]
    :both => ["card {@card}", "mirror {@mirror}"]
  }
}

fn Camera.new_files(self) -> List<File> {
  var files = List<File>()
  for slot, card in @cards_in(if @is_mirroring { :both } else { :first }) {
    jpeg = File { card, kind: "JPG", second: @second }
    raw = File { ..jpeg, kind: "CR3" }
    match @format {
      :jpeg => files.push(jpeg)
      :raw_and_jpeg => files.append([raw, jpeg])
      :raw_then_jpeg if slot == 0 => files.push(raw)
      :raw_then_jpeg => files.push(File { ..jpeg, second: @second - @second.floor_mod(2) })
    }
  }

  files
}

fn Camera.remove_files(edit self, slots: Slots, one_in: Int) {
  cards = @cards_in(slots)
  for at in 0..@presses.size {
    if at % one_in == 0 { @presses[at].files.retain(file => not cards.has(file.card)) }
  }
}

// Returns none if none of its files reach the service.
pub fn Press.frame(self) -> Frame? {
  second = try @files.map(file => file.second).min()
  cards = Set.of(@files.map(file => copy file.card)).keys().sorted()
  Frame { counter: @counter, captured_at: Moment.epoch() + second * 1s, cards }
}
