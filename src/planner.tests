import random
import ./fixtures { completed_plan, empty_plan, files_with, usual_labs }
import ./quantity { quantity_text }
import ./report

// Returns the lab of each request, in order, with "-" for one that is unmet.
fn lab_names(plan: Plan) -> List<Text> {
  plan.cruise.requests.by_id.ids().map(request => {
    if plan.assignments.get(request) is some(lab) { plan.cruise.labs.at(lab).name } else { "-" }
  })
}

fn labs_chosen(requests: Str, labs: Str = usual_labs) -> Text {
  lab_names(completed_plan(files_with(requests, labs))).join(" ")
}

test "labs are filled in the order that they're listed" {
  expect labs_chosen("A,1010,nutrients,5,\nA,1029,nutrients,5,\nA,1032,nutrients,5,\n")
    == "Bergen Bergen Kiel"
}

test "earlier requests get the water, and one that is unmet takes none" {
  expect labs_chosen("A,1010,optics,900,\nB,1010,DIC,600,\nC,1029,DIC,600,\nD,1029,DIC,400,\n")
    == "- Kiel - Kiel"
}

test "samples move along a chain of labs to make room" {
  labs = "P,p@p.test,1,DIC;optics\nQ,q@q.test,1,optics;salinity\nR,r@r.test,1,salinity\n"
  expect labs_chosen("A,1010,optics,5,\nA,1029,salinity,5,\nA,1032,DIC,5,\n", labs) == "Q R P"
}

test "a sample's destructive analyses move together to a lab that does them all" {
  expect labs_chosen("A,1010,nutrients,5,\nA,1010,salinity,5,\nB,1010,DIC,5,\n")
    == "Kiel Bergen Kiel"
}

test "a second destructive analysis is unmet if no lab can do both" {
  expect labs_chosen("A,1010,nutrients,5,Bergen\nB,1010,DIC,5,\n") == "Bergen -"
}

test "a sample isn't split when one of its labs can do it all" {
  labs = "P,p@p.test,1,optics;nutrients\nQ,q@q.test,1,optics;DIC\n"
  expect labs_chosen("A,1010,optics,5,\nA,1010,DIC,5,\nA,1029,nutrients,5,\n", labs) == "Q Q P"
}

// A long search found this case, which the usual number of generated cruises seldom reaches.
test "a request that was passed over gets a place that a later one frees" {
  labs = "P,p@p.test,1,nutrients\nQ,q@q.test,2,salinity;nutrients\nR,r@r.test,1,salinity\n"
  requests = """
    A,1032,nutrients,5,
    B,1010,nutrients,5,Q
    C,1032,salinity,5,
    D,1029,salinity,5,Q
    E,1032,nutrients,5,P
    F,1029,nutrients,5,
    """
  expect labs_chosen(requests, labs) == "P Q R Q P Q"
}

// A long search found this one too. The rest trades 1029 to P, which can do its optics as well.
test "a numbered request gets a place that a rest frees, and its water too" {
  (volume, chosen, rests) = each(("5", "Q P P R P", "985"), ("990", "Q P P R -", ""))
  labs =
    "P,p@p.test,1,nutrients;optics;salinity\nQ,q@q.test,1,salinity;nutrients\nR,r@r.test,1,optics\n"
  requests = """
    A,1032,salinity,5,
    B,1029,nutrients,5,
    C,1029,optics,5,
    D,1010,optics,{volume},
    E,1029,nutrients,rest,P
    """
  plan = completed_plan(files_with(requests, labs))
  expect lab_names(plan).join(" ") == chosen
  expect plan.rest_volumes.values().map(quantity_text).join(" ") == rests
}

const full_labs = "Bergen,b@bergen.test,1,nutrients;salinity\nKiel,k@kiel.test,1,nutrients\n"

test "two samples trade places, so that one's new lab can do all of its requests" {
  requests = "A,1010,nutrients,50,\nA,1029,nutrients,50,\nB,1029,salinity,200,\n"
  expect labs_chosen(requests, full_labs) == "Kiel Bergen Bergen"
}

test "a trade can go around several labs" {
  labs = """
    Bergen,b@bergen.test,1,nutrients;optics;salinity
    Kiel,k@kiel.test,1,nutrients;DIC
    Oslo,o@oslo.test,1,DIC;optics
    """
  requests = "A,1010,nutrients,50,\nB,1032,DIC,500,\nA,1029,optics,100,\nC,1029,salinity,200,\n"
  expect labs_chosen(requests, labs) == "Kiel Oslo Bergen Bergen"
}

test "a second destructive analysis can take the sample's other requests along" {
  labs = "P,p@p.test,1,nutrients;DIC;optics\nQ,q@q.test,1,nutrients;optics\n"
  requests = "A,1010,optics,5,\nA,1029,nutrients,5,\nA,1029,optics,5,\nA,1029,DIC,5,\n"
  expect labs_chosen(requests, labs) == "Q P P P"
}

test "a request that needs a trade gets the water before a later one" {
  requests = "A,1010,nutrients,5,\nA,1032,nutrients,5,\nB,1032,salinity,600,\nC,1032,nutrients,600,"
  expect labs_chosen(requests, full_labs) == "Kiel Bergen Bergen -"
}

test "a request that names its lab isn't traded" {
  (first, second) = each(("Bergen", ""), ("", "Kiel"))
  requests = "A,1010,nutrients,50,{first}\nA,1029,nutrients,50,{second}\nB,1029,salinity,200,\n"
  expect labs_chosen(requests, full_labs) == "Bergen Kiel -"
}

test "a request that was promised isn't traded" {
  requests = "A,1010,nutrients,50,\nA,1029,nutrients,50,\nB,1029,salinity,200,\n"
  plan = completed_plan(files_with(requests, full_labs), [each((0, 0), (1, 1))])
  expect lab_names(plan) == ["Bergen", "Kiel", "-"]
}

// The generated cruises are small, so that their requests compete.
type Kind = nutrients | dic | salinity | optics
type SmallLab { capacity: Int, first: Kind, others: List<Kind> } where 0 <= capacity <= 3

type Wish { sample: Int, kind: Kind, hundreds: Int, only_lab: Int? }
  where 0 <= sample < 4,
    1 <= hundreds <= 6,
    only_lab is none or (only_lab is some(lab) and 0 <= lab < 3)

const identifiers: [Str] = ["1010", "1029", "1032", "1041"]

// The fixtures' first two samples share a bottle, and each of the others has its own.
fn Wish.bottle(self) -> Int { max(@sample, 1) }

fn SmallLab.does(self, kind: Kind) -> Bool { @first == kind or @others.has(kind) }

// `rests` has the positions of the wishes that ask for the rest, in place of their own volumes.
fn generated_plan(
  labs: [SmallLab],
  wishes: [Wish],
  promised: [(Int, Int)] = [],
  rests: [Int] = [],
) -> Plan {
  var lab_rows = "", request_rows = ""
  for at, lab in labs {
    analyses = Kind.all.filter(kind => lab.does(kind)).map(kind => kind.name).join(";")
    lab_rows.add("{at},lab@lab.test,{lab.capacity},{analyses}\n")
  }

  for at, wish in wishes {
    only_lab = if wish.only_lab is some(lab) { "{lab}" } else { "" }
    volume = if rests.has(at) { "rest" } else { "{wish.hundreds}00" }
    request_rows.add("PI {at},{identifiers[wish.sample]},{wish.kind.name},{volume},{only_lab}\n")
  }

  completed_plan(files_with(request_rows, lab_rows), promised)
}

// This is the spec's rules, on pairs of a wish and its lab. It uses none of the program's code.
fn is_allowed(labs: [SmallLab], granted: [(Wish, Int)]) -> Bool {
  granted.all(((wish, lab)) => {
    samples = Set.of(granted.filter(other => other.1 == lab).map(other => other.0.sample))
    from_bottle = granted.filter(other => other.0.bottle() == wish.bottle())
    is_destroyed_twice = wish.kind is :nutrients | :dic and granted.any(((other, other_lab)) => {
      other.sample == wish.sample and other_lab != lab and other.kind is :nutrients | :dic
    })

    labs[lab].does(wish.kind)
      and (wish.only_lab else lab) == lab
      and samples.size <= labs[lab].capacity
      and from_bottle.sum(other => other.0.hundreds) <= 10
      and not is_destroyed_twice
  })
}

test "a plan keeps the rules, and has no place for any request that it leaves unmet" (
  labs: [SmallLab; 3],
  wishes: List<Wish>,
) {
  var granted = List<(Wish, Int)>(), unmet = List<Wish>()
  for at, name in lab_names(generated_plan(labs, wishes)) {
    if name.to_int() is some(lab) {
      granted.push((wishes[at], lab))
    } else {
      unmet.push(wishes[at])
    }
  }

  expect is_allowed(labs, granted)
  for wish in unmet {
    for lab in 0..3 { expect not is_allowed(labs, granted + [(wish, lab)]) }
  }
}

// Tries every lab for every wish.
fn can_all_be_met(labs: [SmallLab], wishes: [Wish], granted: [(Wish, Int)] = []) -> Bool {
  wish = wishes.first() else return is_allowed(labs, granted)
  [0, 1, 2].any(lab => can_all_be_met(labs, wishes[1..], granted + [(wish, lab)]))
}

test "with one request for each sample, one is unmet only if the earlier ones leave no way" (
  labs: [SmallLab; 3],
  drawn: [Wish; 4],
) {
  wishes = List.filled_by(4, at => Wish { ..drawn[at], sample: at })
  var met = List<Wish>()
  for at, name in lab_names(generated_plan(labs, wishes)) {
    expect (name != "-") == can_all_be_met(labs, met + [wishes[at]])
    if name != "-" { met.push(wishes[at]) }
  }
}

// Moves all that one lab has of a sample to another lab.
fn passed(granted: [(Wish, Int)], sample: Int, from: Int, to: Int) -> List<(Wish, Int)> {
  granted.map(((wish, lab)) => (wish, if wish.sample == sample and lab == from { to } else { lab }))
}

// Whether the rules are kept, as things are or once samples other than `traded` have been passed
// along from the lab `from` through some of the `unvisited` labs.
fn can_pass_along(
  labs: [SmallLab],
  granted: [(Wish, Int)],
  traded: Int,
  from: Int,
  unvisited: [Int],
) -> Bool {
  is_allowed(labs, granted) or unvisited.any(to => granted.any(((wish, lab)) => {
    rest = unvisited.filter(other => other != to)
    lab == from
      and wish.sample != traded
      and can_pass_along(labs, passed(granted, wish.sample, from, to), traded, to, rest)
  }))
}

// Tries every trade that NOTES.md describes. With `from` the same as `to`, the sample leaves no
// lab.
fn can_trade_for(wish: Wish, labs: [SmallLab], granted: [(Wish, Int)]) -> Bool {
  [0, 1, 2].any(to => [0, 1, 2].any(from => {
    moved = passed(granted, wish.sample, from, to) + [(wish, to)]
    can_pass_along(labs, moved, wish.sample, to, [0, 1, 2].filter(other => other != to))
  }))
}

// Draws a cruise in which each sample's first request fills the labs, and most of the later ones
// leave the lab open. Cruises that are drawn evenly seldom need a trade.
fn crowded_cruise(edit rng: random.Rng) -> (List<SmallLab>, List<Wish>) {
  common = Kind.all[rng.below(4)]
  largest = rng.below(3)
  labs = List.filled_by(3, at => SmallLab {
    capacity: if at == largest { 2 } else { 1 },
    first: common,
    others: Kind.all.filter(_ => rng.chance(0.5)),
  })

  wishes = List.filled_by(8, at => Wish {
    sample: if at < 4 { at } else { rng.below(4) },
    kind: if at < 4 { common } else { Kind.all[rng.below(4)] },
    hundreds: rng.between(1, 3),
    only_lab: if rng.chance(0.1) { rng.below(3) } else { none },
  })

  (labs, wishes)
}

// Draws a crowded cruise half of the time, and otherwise returns the one that was drawn evenly.
fn crowded_or_even(
  edit rng: random.Rng,
  even_labs: [SmallLab],
  even_wishes: [Wish],
) -> (List<SmallLab>, List<Wish>) {
  if rng.chance(0.5) { crowded_cruise(edit rng) } else { (copy even_labs, copy even_wishes) }
}

// Returns the position of each wish that is met, with its lab.
fn met_wishes(labs: [SmallLab], wishes: [Wish], promised: [(Int, Int)]) -> List<(Int, Int)> {
  var met = List<(Int, Int)>()
  for at, name in lab_names(generated_plan(labs, wishes, promised)) {
    if name.to_int() is some(lab) { met.push((at, lab)) }
  }

  met
}

test "no trade breaks a rule or undoes a request, and none is left that would meet one" (
  seed: u64,
) {
  var rng = random.stream(seed, each(0..5))
  (labs, wishes) = crowded_cruise(edit rng)
  promised = met_wishes(labs, wishes[..rng.below(3)], [])
  met = met_wishes(labs, wishes, promised)
  expect promised.all(pair => met.has(pair))

  // From here on, a promised wish counts as naming its lab.
  granted = met.map(((at, lab)) => {
    (if promised.has((at, lab)) { Wish { ..wishes[at], only_lab: lab } } else { wishes[at] }, lab)
  })

  expect is_allowed(labs, granted)
  is_met = List.filled_by(wishes.size, at => met.any(pair => pair.0 == at))
  for at, wish in wishes { expect is_met[at] or not can_trade_for(wish, labs, granted) }

  // While each wish in turn is met with all those before it, the later ones can't undo that.
  for at in 1..wishes.size {
    if met_wishes(labs, wishes[..at + 1], promised).size <= at { break }
    expect is_met[at]
  }
}

test "a rest takes all that is left, and nothing that a numbered request could have had" (
  seed: u64,
  even_labs: [SmallLab; 3],
  even_wishes: [Wish; 8],
) {
  var rng = random.stream(seed, each(0..5))
  (labs, wishes) = crowded_or_even(edit rng, even_labs, even_wishes)

  positions = List.filled_by(8, at => at)
  rests = positions.filter(_ => rng.chance(0.3))
  numbered = positions.filter(at => not rests.has(at))
  plan = generated_plan(labs, wishes, rests: rests)
  chosen = lab_names(plan).map(name => name.to_int())
  expect report.unmet(plan).size == chosen.count(lab => lab is none)

  // The numbered wishes lose nothing to the rests, even if those come first.
  granted = numbered.filter_map(at => (wishes[at], try chosen[at]))
  for (position, _) in met_wishes(labs, numbered.map(at => wishes[at]), []) {
    expect chosen[numbered[position]] is not none
  }

  for at in numbered.filter(at => chosen[at] is none) {
    for lab in 0..3 { expect not is_allowed(labs, granted + [(wishes[at], lab)]) }
  }

  // In `is_allowed`, the least volume stands for a rest.
  least = wishes.map(wish => Wish { ..wish, hundreds: 1 })
  taken = rests.filter_map(at => (least[at], try chosen[at]))
  expect is_allowed(labs, granted + taken)
  for at in rests {
    bottle = wishes[at].bottle()
    takers = taken.count(((wish, _)) => wish.bottle() == bottle)
    if chosen[at] is none {
      for lab in 0..3 {
        expect takers > 0 or not is_allowed(labs, granted + taken + [(least[at], lab)])
      }
    } else {
      drawn = granted.filter(((wish, _)) => wish.bottle() == bottle)
      left = 10 - drawn.sum(((wish, _)) => wish.hundreds)
      expect takers == 1
      expect quantity_text(plan.volume(plan.cruise.requests.by_id.id_at(at))) == "{left}00"
    }
  }
}

// Returns the reason for the unmet request at this position.
fn reason_at(plan: Plan, position: Int) -> Text {
  line = report.unmet(plan)[lab_names(plan)[..position].count(name => name == "-")]
  line.split_text(" is unmet: ")[1]
}

// Q holds 1010 and 1032 in the first rest's turn. The second moves 1010 to P, and takes the water.
test "a lab that was full in a request's turn is its reason, though a later one frees a place" {
  labs = "P,p@p.test,1,salinity;nutrients;DIC\nQ,q@q.test,2,DIC;salinity;optics\nR,r@r.test,2,nutrients\n"
  requests = """
    A,1029,optics,rest,
    A,1041,nutrients,5,
    A,1010,salinity,600,
    A,1010,nutrients,5,
    A,1010,DIC,rest,
    A,1032,nutrients,5,
    A,1032,optics,600,
    A,1029,nutrients,5,
    """
  plan = completed_plan(files_with(requests, labs))
  expect lab_names(plan).join(" ") == "- R P P P R Q -"
  expect reason_at(plan, 0) == "there's no room at Q"
}

test "an unmet request has the reason that it would have if nothing were planned after it" (
  seed: u64,
  even_labs: [SmallLab; 3],
  even_wishes: [Wish; 8],
) {
  var rng = random.stream(seed, each(0..5))
  (labs, wishes) = crowded_or_even(edit rng, even_labs, even_wishes)

  // The last rows are the ones that were promised.
  cut = 8 - rng.below(3)
  promised = met_wishes(labs, wishes[cut..], []).map(((at, lab)) => (cut + at, lab))
  positions = List.filled_by(8, at => at)
  rests = positions[..cut].filter(_ => rng.chance(0.2))
  plan = generated_plan(labs, wishes, promised, rests)
  chosen = lab_names(plan)

  for at in positions.filter(at => chosen[at] == "-") {
    kept = positions.filter(other => {
      promised.any(pair => pair.0 == other) or (rests.has(other), other) <= (rests.has(at), at)
    })

    alone = generated_plan(
      labs,
      kept.map(other => wishes[other]),
      promised.filter_map(((other, lab)) => (try kept.find(other), lab)),
      rests.filter_map(other => kept.find(other)),
    )

    // A request that was passed over may get a place that another frees, and then the plans differ.
    if lab_names(alone).map(name => name == "-") != kept.map(other => chosen[other] == "-") {
      continue
    }

    // The sample's earlier destructive analysis may have been moved since.
    var expected = reason_at(alone, kept.find(at) else panic("it's kept"))
    if expected.starts_with("the sample goes to") {
      destroyer = kept.first_where(other => {
        wishes[other].sample == wishes[at].sample
          and wishes[other].kind is :nutrients | :dic
          and chosen[other] != "-"
      })

      lab = chosen[destroyer else panic("it's destroyed")].to_int() else panic("it's a lab")
      expected = if labs[lab].does(wishes[at].kind) and (wishes[at].only_lab else lab) == lab {
        "there's no room at {lab}"
      } else {
        "the sample goes to {lab} for another destructive analysis"
      }
    }

    expect reason_at(plan, at) == expected
    for name in (expected.strip_prefix("there's no room at ") else continue).split_text(" or ") {
      lab = alone.cruise.find_lab(name) else panic("it's a lab")
      expect alone.sample_count(lab) == alone.cruise.labs.at(lab).capacity
    }
  }
}

test "planning again changes nothing" (labs: [SmallLab; 3], wishes: List<Wish>) {
  first = generated_plan(labs, wishes)
  var second = copy first
  complete(edit second)
  expect second.assignments == first.assignments
}

test "an earlier assignment stays, even if moving it would make room" {
  labs = "P,p@p.test,1,DIC;optics\nQ,q@q.test,1,optics\n"
  var plan = empty_plan(files_with("A,1010,optics,5,\nA,1029,DIC,5,\n", labs))
  plan.assign(plan.cruise.requests.by_id.id_at(0), plan.cruise.labs.by_id.id_at(0))
  complete(edit plan)
  expect lab_names(plan) == ["P", "-"]
}
