// A small cruise whose files can be edited at random, and the spec's rules for it. This is written
// from SPEC.md and NOTES.md, and uses none of the program's code.
import server/scenarios { write_file }

pub type Lab = bergen | kiel | hobart
pub type Analysis = nutrients | dic | salinity
pub type Investigator = ann | bo

pub table Sample | identifier: Str {
  first          | "1010"
  second         | "1029"
  third          | "1032"
  fourth         | "1041"
}

// Each differs from the first in just one of the three things that tell bottles apart.
pub table Bottle | station: Int | cast: Int | number: Int | depth: Str {
  first          | 7            | 1         | 1           | "1500"
  next_number    | 7            | 1         | 2           | "10.5"
  next_cast      | 7            | 2         | 1           | "1500"
  next_station   | 8            | 1         | 1           | "1500"
}

pub type File = analyses | labs | bottles | requests

// Volumes are in hundreds of milliliters, so that bottles often run out, and often exactly.
pub type Portion = Int where 1 <= it <= 6
pub type BottleSize = Int where 3 <= it <= 12
pub type Capacity = Int where 0 <= it <= 3

pub data Wish { investigator: Investigator, sample: Sample, analysis: Analysis }

// With no portion, it asks for the rest of its bottle.
pub data Request { wish: Wish, portion: Portion?, only_lab: Lab? }

pub fn volume_cell(portion: Portion?) -> Text {
  if portion is some(hundreds) { "{hundreds}00" } else { "rest" }
}

// One line of a plan, or of a manifest.
pub data Task { wish: Wish, lab: Lab, portion: Int, is_destructive: Bool }

pub data LabRow {
  accepts: Set<Analysis>,
  capacity: Capacity = 2,
  is_listed: Bool = true,
  has_moved: Bool = false,
}

pub data Sheets {
  destructive: Set<Analysis> = Set.of([Analysis.nutrients, :dic]),
  labs: List<LabRow> = [
    LabRow { accepts: Set.of([Analysis.nutrients, :salinity]) },
    LabRow { accepts: Set.of([Analysis.nutrients, :dic]) },
    LabRow { accepts: Set.of(Analysis.all) },
  ],
  sources: List<Bottle> = [:first, :first, :next_cast, :next_station],  // for each sample
  sizes: List<BottleSize> = [10, 10, 10, 10],                           // for each bottle
  requests: List<Request> = [],
  is_respelled: Bool = false,  // names are in capitals, and some numbers have extra zeros
  is_reversed: Bool = false,   // labs.csv and bottles.csv are upside down
  bad_row_in: File? = none,
}

pub type Edit =
  | ask_first(Request)
  | ask_last(Request)
  | withdraw(position: u8)
  | set_portion(position: u8, Portion?)
  | name_lab(position: u8, Lab?)
  | set_capacity(Lab, Capacity)
  | toggle_accepted(Lab, Analysis)
  | toggle_listed(Lab)
  | change_address(Lab)
  | toggle_destructive(Analysis)
  | set_source(Sample, Bottle)
  | set_size(Bottle, BottleSize)
  | respell
  | reorder
  | add_bad_row(File)

fn toggle(edit analyses: Set<Analysis>, analysis: Analysis) {
  if not analyses.add(analysis) { _ = analyses.swap_remove(analysis) }
}

pub fn Sheets.request_for(self, wish: Wish) -> Request? {
  @requests.first_where(request => request.wish == wish)
}

pub fn Sheets.apply(edit self, change: Edit) {
  count = @requests.size
  match change {
    :ask_first(request) | :ask_last(request) if @request_for(request.wish) is not none => {}
    :ask_first(request) => @requests.insert(0, request)
    :ask_last(request) => @requests.push(request)
    :withdraw(_) | :set_portion(_, _) | :name_lab(_, _) if count == 0 => {}
    :withdraw(position) => _ = @requests.remove(Int(position) % count)
    :set_portion(position, portion) => @requests[Int(position) % count].portion = portion
    :name_lab(position, lab) => @requests[Int(position) % count].only_lab = lab
    :set_capacity(lab, capacity) => @labs[Int(lab)].capacity = capacity
    :toggle_accepted(lab, analysis) => toggle(edit @labs[Int(lab)].accepts, analysis)
    :toggle_listed(lab) => @labs[Int(lab)].is_listed = not @labs[Int(lab)].is_listed
    :change_address(lab) => @labs[Int(lab)].has_moved = not @labs[Int(lab)].has_moved
    :toggle_destructive(analysis) => toggle(edit @destructive, analysis)
    :set_source(sample, bottle) => @sources[Int(sample)] = bottle
    :set_size(bottle, size) => @sizes[Int(bottle)] = size
    :respell => @is_respelled = not @is_respelled
    :reorder => @is_reversed = not @is_reversed
    :add_bad_row(file) => @bad_row_in = file
  }
}

// What the files say.

pub fn Sheets.spelling(self, name: Str) -> Text {
  if @is_respelled { name.upper_ascii() } else { name }
}

pub fn Sheets.listed_labs(self) -> List<Lab> {
  listed = Lab.all.filter(lab => @labs[Int(lab)].is_listed)
  if @is_reversed { listed.reversed() } else { listed }
}

pub fn Sheets.logged_samples(self) -> List<Sample> {
  if @is_reversed { Sample.all.reversed() } else { Sample.all }
}

pub fn Sheets.address(self, lab: Lab) -> Text {
  "{if @labs[Int(lab)].has_moved { "new" } else { "samples" }}@{lab.name}.test"
}

pub fn Sheets.station(self, sample: Sample) -> Int { @sources[Int(sample)].station }

// The station, cast, bottle and depth in this sample's row of the log.
pub fn Sheets.origin(self, sample: Sample) -> List<Text> {
  bottle = @sources[Int(sample)]
  zeros = "0".repeat(if @is_respelled { Int(sample) } else { 0 })
  tail = if zeros.is_empty() { "" } else { ".{zeros}" }
  ["{zeros}{bottle.station}", "{bottle.cast}{tail}", "{zeros}{bottle.number}{tail}", bottle.depth]
}

pub fn yes_or_no(is_so: Bool) -> Str {
  if is_so { "yes" } else { "no" }
}

fn Sheets.lines(self, file: File) -> List<Text> {
  match file {
    :analyses => ["analysis,destructive"] + Analysis.all.map(
      analysis => "{@spelling(analysis.name)},{yes_or_no(@destructive.has(analysis))}"
    )
    :labs => ["lab,email,capacity,analyses"] + @listed_labs().map(lab => {
      row = @labs[Int(lab)]
      accepts = row.accepts.keys().map(analysis => analysis.name).join(";")
      "{@spelling(lab.name)},{@address(lab)},{row.capacity},;{accepts}"
    })
    :bottles => ["sample,station,cast,bottle,depth_m,bottle_ml,container"]
      + @logged_samples().map(sample => {
        size = @sizes[Int(@sources[Int(sample)])]
        "{sample.identifier},{@origin(sample).join(",")},{size}00,{sample.name}-vial"
      })
    :requests => ["investigator,sample,analysis,volume_ml,lab"] + @requests.map(request => {
      wish = request.wish
      asked = "{@spelling(wish.investigator.name)},{wish.sample.identifier},{wish.analysis.name}"
      "{asked},{volume_cell(request.portion)},{request.only_lab?.name else ""}"
    })
  }
}

// Writes the four files in the folder c.
pub fn Sheets.write(self) {
  for file in File.all {
    bad_row = if @bad_row_in == file { "?\n" } else { "" }
    write_file("c/{file.name}.csv", "{@lines(file).join("\n")}\n{bad_row}")
  }
}

// The rules.

// Returns the first file that has a mistake.
pub fn Sheets.mistaken_file(self) -> File? {
  if @bad_row_in is some(file) { return file }
  listed = @listed_labs()
  if @requests.any(request => request.only_lab is some(lab) and not listed.has(lab)) {
    return :requests
  }

  none
}

pub fn Sheets.asks_for_rest(self, wish: Wish) -> Bool {
  @request_for(wish) is some(request) and request.portion is none
}

// `rest` is the task's portion if the request gives none.
pub fn Sheets.task(self, request: Request, lab: Lab, rest: Int) -> Task {
  is_destructive = @destructive.has(request.wish.analysis)
  Task { wish: request.wish, lab, portion: request.portion else rest, is_destructive }
}

pub fn samples_at(lab: Lab, tasks: [Task]) -> Set<Sample> {
  Set.of(tasks.filter(task => task.lab == lab).map(task => task.wish.sample))
}

pub fn destroyers_of(sample: Sample, tasks: [Task]) -> Set<Lab> {
  Set.of(
    tasks.filter(task => task.wish.sample == sample and task.is_destructive).map(task => task.lab)
  )
}

// Returns what the tasks leave in the bottle that this sample came from.
pub fn Sheets.water_left(self, sample: Sample, tasks: [Task]) -> Int {
  bottle = @sources[Int(sample)]
  taken = tasks.filter(task => @sources[Int(task.wish.sample)] == bottle).sum(task => task.portion)
  @sizes[Int(bottle)] - taken
}

pub fn Sheets.may_go_to(self, request: Request, lab: Lab) -> Bool {
  row = @labs[Int(lab)]
  row.is_listed and row.accepts.has(request.wish.analysis) and (request.only_lab else lab) == lab
}

// Whether these files ask for all of the tasks, and rules 2, 3 and 4 let all of them be done.
pub fn Sheets.allows(self, tasks: [Task]) -> Bool {
  tasks.all(task => {
    request = @request_for(task.wish) else return false
    task == @task(request, task.lab, rest: task.portion)
      and task.portion > 0
      and @may_go_to(request, task.lab)
      and destroyers_of(task.wish.sample, tasks).size <= 1
      and @water_left(task.wish.sample, tasks) >= 0
      and samples_at(task.lab, tasks).size <= @labs[Int(task.lab)].capacity
  })
}
