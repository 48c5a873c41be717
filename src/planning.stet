// Makes the tables on all cores, with the same result as on one.
//
// Each switch that has hosts is surveyed, by any core. The one balancer then routes its hosts, a
// switch after another. Each column then passes from bank to bank, in order of destination, until
// all its routes have a lane. So the balancer and each of the banks can be at work at once.
import parallel
import ./fabric { Fabric, SwitchId }
import ./lanes { Bank, LaneCount, Layout, Route, bank_size }
import ./routing { Balancer, Survey }
import ./tables { Column, Lane }

pub type Lanes =
  // For each lane that was taken, ranks for the channels, which every route in that lane climbs.
  | suffice(ranks: List<List<Int>>)
  // The first route that fits in no lane. Those before it have their lanes, in order of destination
  // and then of source, and the rest are in lane 0.
  | fall_short(refused: Route)

// `load` counts, for each channel, the ordered pairs of hosts whose route crosses it.
pub data Plan { columns: List<Column>, load: List<Int>, lanes: Lanes }

// A column on its way through the banks. `far` is as Bank.place takes it.
type Parcel { destination: Size, column: Column, far: Frozen<List<SwitchId>> }

type Job =
  | survey(batch: Size)
  | route(Box<Balancer>, List<Survey>)
  | place(position: Size, Box<Bank>?, List<Parcel>)

type Result =
  | surveyed(batch: Size, List<Survey>)
  | routed(Box<Balancer>, List<Parcel>)
  | placed(position: Size, Box<Bank>, done: List<Parcel>, passed_on: List<Parcel>, refused: Route?)

// A bank, if it has been made and no job has it, and the parcels that wait for it.
type Station { bank: Box<Bank>? = none, is_busy: Bool = false, waiting: Deque<Parcel> = Deque() }

// How much a job takes on. A long job keeps its data in one core's cache, but it holds up the jobs
// that follow, and what waits for it takes memory. Tests pass small values.
data Pace { channels_surveyed: Size = 60_000, switches_placed: Size = 100_000 }

const jobs_at_once = 8
const batches_ahead = 4
const jobs_ahead = 6

// What the jobs only read.
type Context {
  fabric: read Fabric,
  available: LaneCount,
  layout: Layout,
  residents: List<List<Int>>,
  host_counts: List<u32>,
  homes: List<SwitchId>,
  homes_per_batch: Size,
  parcels_per_job: Size,
}

fn Context.new(fabric: Fabric, available: LaneCount, pace: Pace) -> Context {
  residents = fabric.residents()
  Context {
    fabric,
    available,
    layout: Layout(fabric),
    host_counts: residents.map(hosts => u32(hosts.size)),
    residents,
    homes: fabric.sources(),
    homes_per_batch: 1 + pace.channels_surveyed / (fabric.channels.size + fabric.switches.size + 1),
    parcels_per_job: 1 + pace.switches_placed / (fabric.switches.size + 1),
  }
}

fn Context.run(self, take job: Job) -> Result {
  match take job {
    :survey(batch) => {
      homes = @homes.chunk_up_to(batch, @homes_per_batch)
      :surveyed(batch, homes.map(home => Survey(@fabric, @host_counts, home)))
    }
    :route(balancer, surveys) => @route(balancer, surveys)
    :place(position, made, parcels) => {
      bank = (take made) else Box.of(Bank(@layout, Lane(position * bank_size), @available))
      @place(position, bank, parcels)
    }
  }
}

fn Context.route(self, take balancer: Box<Balancer>, surveys: [Survey]) -> Result {
  var parcels = List<Parcel>()
  for survey in surveys {
    (hosts, far) = (@residents[survey.descent.order[0]], Frozen.of(survey.descent.far()))
    for i, column in take balancer.route(@fabric, survey) {
      parcels.push(Parcel { destination: hosts[i], column, far })
    }
  }

  :routed(balancer, parcels)
}

fn Context.place(self, position: Size, take bank: Box<Bank>, take parcels: List<Parcel>) -> Result {
  var done = List<Parcel>(), passed_on = List<Parcel>(), refused: Route? = none
  for waiting in take parcels {
    var parcel = waiting
    if refused is none {
      match bank.place(@fabric, @layout, parcel.far.value, edit parcel.column) {
        :placed => {}
        :refused(source) => refused = Route { source, destination: parcel.destination }
        :passed_on => {
          passed_on.push(parcel)
          continue
        }
      }
    }

    done.push(parcel)
  }

  :placed(position, bank, done, passed_on, refused)
}

type Agenda {
  batches: Size,
  parcels_per_job: Size,
  batches_started: Size = 0,
  batches_routed: Size = 0,
  surveyed: Map<Size, List<Survey>> = Map(),
  balancer: Box<Balancer>?,
  early: Map<Size, Parcel> = Map(),  // routed before an earlier destination was
  destinations_sent: Size = 0,       // to the first station
  under_way: Size = 0,               // sent, and not yet done
  stations: List<Station> = [Station {}],
  columns: List<Column>,
  refused: Route? = none,
}

fn Agenda.new(context: Context) -> Agenda {
  Agenda {
    batches: context.homes.size.ceil_div(context.homes_per_batch),
    parcels_per_job: context.parcels_per_job,
    balancer: Box.of(Balancer(context.fabric)),
    columns: List.filled(context.fabric.hosts.size, Column {}),
  }
}

// The later stages come first, so that few parcels are under way. A bank waits until it has a whole
// job's worth, unless no more can come.
fn Agenda.next(edit self) -> Job? {
  var is_fed = @destinations_sent < @columns.size
  for position, edit station in @stations {
    is_due = station.waiting.size >= if is_fed { @parcels_per_job } else { 1 }
    if is_due and not station.is_busy and @refused is none {
      var parcels = List<Parcel>()
      while parcels.size < @parcels_per_job and station.waiting.pop_front() is some(parcel) {
        parcels.push(parcel)
      }

      station.is_busy = true
      return :place(position, station.bank.take(), parcels)
    }

    is_fed = is_fed or station.is_busy
  }

  // With this many parcels under way, some bank has a job, and more would only take memory.
  is_crowded = @under_way > (@stations.size + jobs_ahead) * @parcels_per_job and @refused is none
  if not is_crowded and @surveyed.has(@batches_routed) and @balancer.take() is some(balancer) {
    surveys = @surveyed.swap_remove(@batches_routed) else panic("it was just found")
    @batches_routed += 1
    return :route(balancer, surveys)
  }

  if @batches_started == min(@batches, @batches_routed + batches_ahead) { return none }
  @batches_started += 1
  :survey(@batches_started - 1)
}

fn Agenda.finish(edit self, take result: Result) {
  match take result {
    :surveyed(batch, surveys) => @surveyed[batch] = surveys
    :routed(balancer, parcels) => {
      @balancer = balancer
      for parcel in take parcels {
        destination = parcel.destination
        @early[destination] = parcel
        while @early.swap_remove(@destinations_sent) is some(next) {
          @stations[0].waiting.push_back(next)
          @destinations_sent += 1
          @under_way += 1
        }
      }
    }
    :placed(position, bank, done, passed_on, refused) => {
      @stations[position].bank = bank
      @stations[position].is_busy = false
      @refused = @refused else refused
      @under_way -= done.size
      for parcel in take done { @columns[parcel.destination] = take parcel.column }
      for parcel in take passed_on {
        if position + 1 == @stations.size { @stations.push(Station {}) }
        @stations[position + 1].waiting.push_back(parcel)
      }
    }
  }
}

// How far the earlier banks had got past the refused route is a matter of timing, so it's undone.
fn Agenda.stop_at(edit self, refused: Route) {
  for edit station in @stations {
    while station.waiting.pop_front() is some(parcel) {
      @columns[parcel.destination] = parcel.column
    }
  }

  for edit column in @columns[refused.destination + 1..] { column.lanes = [] }
  edit column = @columns[refused.destination]
  lanes = column.lanes.take()
  for switch, lane in lanes.first_items(refused.source) { column.set_lane(switch, lane) }
}

fn Agenda.into_plan(take self, context: Context) -> Plan {
  claim if result.lanes is :suffice(ranks) { 1 <= ranks.size <= context.available }

  var agenda = take self
  load = (agenda.balancer else panic("every job has finished")).load()
  if agenda.refused is some(refused) {
    agenda.stop_at(refused)
    return Plan { columns: take agenda.columns, load, lanes: :fall_short(refused) }
  }

  // Lane 0 counts as taken even if there are no routes.
  var ranks = List<List<Int>>()
  for position, edit station in agenda.stations {
    invariant ranks.size <= min(position * bank_size, context.available)

    edit bank = station.bank else continue

    // A proof can't follow a bank to another core and back.
    if bank.first_lane != position * bank_size or bank.available != context.available {
      panic("a job returns the bank that it was given")
    }

    ranks.append(bank.take_ranks())
  }

  if ranks.is_empty() { ranks.push(List.filled(context.fabric.channels.size, 0)) }
  Plan { columns: take agenda.columns, load, lanes: :suffice(ranks) }
}

pub fn plan(fabric: Fabric, available: LaneCount) -> Plan {
  // No more lanes are taken than there are.
  claim if result.lanes is :suffice(ranks) { 1 <= ranks.size <= available }

  context = Context(fabric, available, Pace {})
  agenda = parallel.work_through(
    Agenda(context),
    at_once: jobs_at_once,
    next: (edit agenda) => agenda.next(),
    run: (take job) => context.run(job),
    finish: (edit agenda, take result) => agenda.finish(result),
  )

  agenda.into_plan(context)
}
