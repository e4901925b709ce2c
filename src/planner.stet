// Chooses the next order. Nothing here has to be right for the road to be safe, since `Works.give`
// checks every order. It has to be right for the road to be finished, and without much waiting.
import graph
import ./jobs { Job }
import ./obstacles { is_in_reach, obstacle }
import ./road { Km, Machine, meters_between }
import ./works { Works }

pub data Assignment { crew: Size, job: Job }

pub data Outlook {
  silent: Set<Size> = Set(),  // crews that have stopped answering, and so aren't counted on
  is_winding_down: Bool = false,
}

type Planner {
  works: read Works,
  outlook: read Outlook,
  now: Moment,
  in_hand: List<Size>,  // the stretches that are begun and not finished, most urgent first
}

// Returns the most urgent order that may be given now. Work that reopens the road comes first.
pub fn next_assignment(works: Works, outlook: Outlook, now: Moment) -> Assignment? {
  begun = stretches_where(works, i => is_in_hand(works, i))
  planner = Planner { works, outlook, now, in_hand: begun }
  planner.roll()
    else planner.reopen()
    else planner.water()
    else planner.bring_into_reach()
    else planner.tip()
    else planner.load()
    else planner.fill()
    else planner.spread_what_came()
    else planner.shape_open_stretch()
    else planner.begin_stretch()
    else planner.stockpile()
}

// A right side that a new pace or new hours have made impossible to finish isn't begun.
fn is_in_hand(works: Works, stretch: Size) -> Bool {
  match works.stages[stretch] {
    :untouched | :finished => false
    :half_finished => obstacle(works.road, stretch) is none
    :shaping | :shaped | :rutted | :heaped | :washed_out | :watering | :wet(_) => true
  }
}

// The stretches farthest from a pit come first, so that work on one doesn't block the next's
// trucks.
fn stretches_where(works: Works, is_wanted: fn(Size) -> Bool) -> List<Size> {
  var found = List<(Int, Size)>()
  for i, stretch in works.road.stretches {
    if not is_wanted(i) { continue }
    hauls = works.road.pits.map(pit => meters_between(pit.km, stretch.nearest_end(pit.km)))
    found.push((-(hauls.min() else panic("a road has a pit")), i))
  }

  found.sorted().map(((_, i)) => i)
}

// Leaves out the stretches in hand that a new pace or new hours have made impossible to finish.
fn Planner.workable(self) -> List<Size> { @in_hand.filter(i => obstacle(@works.road, i) is none) }

// Leaves out the sides that are waiting for a neighbor, so that they don't hold up other work.
fn Planner.not_waiting(self, stretches: [Size]) -> List<Size> {
  stretches.filter(i => not @works.waits_for_neighbor(i))
}

// ## Crews

// Returns the crews of one kind that are neither broken down nor silent.
fn Planner.working(self, machine: Machine) -> List<Size> {
  var found = List<Size>()
  for i, crew in @works.road.crews {
    if crew.machine == machine and not @works.units[i].is_down and not @outlook.silent.has(i) {
      found.push(i)
    }
  }

  found
}

fn Planner.free(self, machine: Machine) -> List<Size> {
  @working(machine).filter(crew => @works.is_free(crew))
}

// Returns where a crew will be once it has done its order.
fn Planner.place(self, crew: Size) -> Km { @works.units[crew].order?.to else @works.units[crew].km }

fn Planner.end_of(self, stretch: Size, from: Km) -> Km {
  @works.road.stretches[stretch].nearest_end(from)
}

fn Planner.meters_to(self, stretch: Size, from: Km) -> Int {
  meters_between(from, @end_of(stretch, from))
}

fn Planner.allows(self, crew: Size, job: Job) -> Bool { @works.refusal(crew, job, @now) is none }

// Gives a job to the crew that would be done soonest, of those that may have it.
fn Planner.assign(self, job: Job) -> Assignment? {
  able = @free(job.machine()).filter(crew => @allows(crew, job))
  Assignment { crew: try able.min_by(crew => job.duration(@works.road, @place(crew))), job }
}

// ## Supply lines

fn Planner.hungry(self) -> List<Size> { @in_hand.filter(i => @works.loads_to_send_to_side(i) > 0) }

fn Planner.stocked_pits(self) -> List<Size> {
  var found = List<Size>()
  for pit in 0..@works.road.pits.size {
    if @works.loads_left(pit) > 0 { found.push(pit) }
  }

  found
}

// Returns whether a tipper has, or is fetching, a load that isn't yet bound for anywhere.
fn Planner.has_spare_load(self, tipper: Size) -> Bool {
  @works.ledger.is_loaded(tipper) and @works.units[tipper].job() is none | some(:load(_))
}

// Unlike `Ledger.loads_aboard`, this leaves out the tippers that are broken or silent.
fn Planner.spare_loads(self) -> Int { @working(:tipper).count(tipper => @has_spare_load(tipper)) }

// Returns the loads that the stretches in hand need for now, beyond those that the tippers have.
fn Planner.loads_to_fetch(self) -> Int {
  @in_hand.sum(i => @works.loads_to_send_to_side(i)) - @spare_loads()
}

fn Planner.can_reach(self, stretch: Size, from: Km, closing: Size? = none) -> Bool {
  @works.is_clear(from, @end_of(stretch, from), closing)
}

fn Planner.can_supply(self, stretch: Size, closing: Size?) -> Bool {
  @working(:tipper).any(tipper => {
    from = @place(tipper)
    if @has_spare_load(tipper) { return @can_reach(stretch, from, closing) }

    @stocked_pits().any(pit => {
      pit_km = @works.road.pits[pit].km
      @works.is_clear(from, pit_km, closing) and @can_reach(stretch, pit_km, closing)
    })
  })
}

// Returns whether closing a stretch would keep gravel from one that's closed and waiting for it.
fn Planner.cuts_supply(self, closing: Size) -> Bool {
  @hungry().any(
    i => i != closing
      and @works.stages[i] is :heaped
      and @can_supply(i, none)
      and not @can_supply(i, closing)
  )
}

// ## Graders

// Sends a grader to a stretch that's under work, and is only waiting for one. It shapes one that's
// `washed_out` or was left half shaped, and spreads the heaps on one that has all its loads.
fn Planner.reopen(self) -> Assignment? {
  for i in @in_hand {
    if @works.stages[i] is :shaping | :washed_out and @assign(:shape(i)) is some(found) {
      return found
    }

    if @works.loads_to_send_to_side(i) == 0 and @assign(:spread(i)) is some(found) { return found }
  }

  none
}

// If no more gravel is on its way to a stretch, its heaps are spread to let traffic by. That also
// frees any trucks that it has shut in, so two stretches never wait for each other.
fn Planner.spread_what_came(self) -> Assignment? {
  is_hauling = @working(:tipper).any(tipper => not @works.is_free(tipper))
  for i in @in_hand {
    is_coming = is_hauling and @can_supply(i, none)
    if not is_coming and @assign(:spread(i)) is some(found) { return found }
  }

  none
}

// Shapes a begun stretch that's open: one that's `rutted`, or the right side of one whose left is
// finished. That puts it under work, so it's less urgent than `reopen`, and mustn't cut off
// supplies.
fn Planner.shape_open_stretch(self) -> Assignment? {
  for i in @in_hand.filter(i => @works.stages[i] is :rutted | :half_finished) {
    if not @cuts_supply(i) and @assign(:shape(i)) is some(found) { return found }
  }

  none
}

// Returns the untouched stretches that there's enough gravel to finish, with so many spare loads.
fn Planner.beginnable(self, on_tippers: Int) -> List<Size> {
  if @outlook.is_winding_down { return [] }

  road = @works.road
  begun = stretches_where(@works, i => @works.stages[i] is not :untouched | :finished)
  promised = begun.sum(i => @works.loads_to_send_to_stretch(i))
  gravel = @works.loads_in_pits() + on_tippers - promised
  stretches_where(
    @works,
    i => @works.stages[i] is :untouched
      and road.stretches[i].loads <= gravel
      and obstacle(road, i) is none,
  )
}

// The graders keep only a little ahead of the tippers and rollers, since rain undoes their work.
fn Planner.begin_stretch(self) -> Assignment? {
  graders = @working(:grader).size
  if @not_waiting(@hungry()).size >= graders { return none }
  if @not_waiting(@workable()).size >= 2 * graders + 1 { return none }
  if @free(:grader).is_empty() or @working(:tipper).is_empty() { return none }

  for i in @beginnable(@spare_loads()) {
    if not @cuts_supply(i) and @assign(:shape(i)) is some(found) { return found }
  }

  none
}

// ## Tippers

fn Planner.tip(self) -> Assignment? {
  has_grader = not @working(:grader).is_empty()
  for crew in @free(:tipper) {
    targets = @hungry().filter(
      i => @allows(crew, :tip(i))
        and (@works.stages[i] is :heaped or (has_grader and not @cuts_supply(i)))
    )
    nearest = targets.min_by(i => @meters_to(i, @place(crew))) else continue
    return Assignment { crew, job: :tip(nearest) }
  }

  none
}

// Picks the shortest round from a tipper to a pit, and on to a stretch that needs the load.
fn Planner.load(self) -> Assignment? {
  if @loads_to_fetch() <= 0 { return none }

  var rounds = List<(Int, Assignment)>()
  for crew in @free(:tipper) {
    for pit in @stocked_pits().filter(pit => @allows(crew, :load(pit))) {
      pit_km = @works.road.pits[pit].km
      for i in @hungry().filter(i => @can_reach(i, pit_km)) {
        meters = meters_between(@place(crew), pit_km) + @meters_to(i, pit_km)
        rounds.push((meters, Assignment { crew, job: :load(pit) }))
      }
    }
  }

  rounds.min_by(round => round.0)?.1
}

fn Planner.stockpile(self) -> Assignment? {
  found = try @assign(:stockpile)
  if @could_use_a_load() { none } else { found }
}

// A stockpiled load is never picked up again. So this allows that a load on its way may be lost,
// and that one on a broken or silent tipper may turn up.
fn Planner.could_use_a_load(self) -> Bool {
  @in_hand.any(i => @works.loads_lacking_on_side(i) > 0)
    or @workable().any(i => @works.loads_to_send_to_stretch(i) > 0)
    or not @beginnable(@works.ledger.loads_aboard()).is_empty()
}

// ## Bowsers and rollers

fn Planner.fill(self) -> Assignment? {
  next = try @in_hand.first_where(i => @works.stages[i] is :shaped | :heaped)
  var rounds = List<(Int, Assignment)>()
  for crew in @free(:bowser) {
    for point, place in @works.road.water_points {
      if not @allows(crew, :fill(point)) { continue }
      meters = meters_between(@place(crew), place.km) + @meters_to(next, place.km)
      rounds.push((meters, Assignment { crew, job: :fill(point) }))
    }
  }

  rounds.min_by(round => round.0)?.1
}

fn Planner.water(self) -> Assignment? {
  for i in @in_hand.filter(i => @works.is_ready_to_water(i)) {
    roller = try @free(:roller).min_by(roller => @meters_to(i, @place(roller)))
    if not @cuts_supply(i) and @assign(:water(i, roller)) is some(found) { return found }
  }

  none
}

// Brings up a roller, and then a full bowser, if they're too far off for watering to be ordered.
// Only the most urgent stretch calls for them, or they would go to and fro between two.
fn Planner.bring_into_reach(self) -> Assignment? {
  road = @works.road
  next = try @not_waiting(@workable()).first_where(i => @works.is_ready_to_water(i))
  rollers = @working(:roller).map(roller => @place(roller))
  roller_km = try rollers.min_by(km => @meters_to(next, km))
  if not is_in_reach(road, next, road.stretches[next].from_km, roller_km) {
    return @assign(:approach(next))
  }

  full = @working(:bowser).filter(bowser => @works.units[bowser].has_water)
  if full.any(bowser => is_in_reach(road, next, @place(bowser), roller_km)) { return none }
  @assign(:bring_water(next))
}

// Pairs as many wet stretches with rollers as can be, with the least driving, and returns one pair.
fn Planner.roll(self) -> Assignment? {
  rollers = @free(:roller)
  wet = @in_hand.filter(i => @works.stages[i] is :wet(_))
  costs = wet.flat_map(i => rollers.map(roller => @rolling_cost(i, roller)))
  for row, column in graph.min_cost_assignment(wet.size, rollers.size, costs) {
    (crew, job) = (rollers[Int(column else continue)], Job.roll(wet[row]))
    if @allows(crew, job) { return Assignment { crew, job } }
  }

  none
}

// A roller that can't make it costs more than any drives that it could save.
fn Planner.rolling_cost(self, stretch: Size, roller: Size) -> u32 {
  if not @allows(roller, :roll(stretch)) { return u32.max_value() }
  u32(@meters_to(stretch, @place(roller)))
}
