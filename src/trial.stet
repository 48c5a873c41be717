// Tries drafted tables in the simulation, with the traffic and buffers that the options ask for.
import ./drafting { Draft }
import ./options { Options }
import ./simulation { Outcome, Positive, Settings }
import ./traffic

pub data Trial {
  sent: Size,
  with_lanes: Outcome,
  without_lanes: Outcome?,  // only run with `--compare`
}

pub fn run(draft: Draft, options: Options) -> Trial {
  in_use = draft.fabrics.in_use.value
  receivers = traffic.uniform(in_use, options.packets, options.seed)
  sent = receivers.sum(packets => packets.size)
  settings = Settings {
    flits: Positive(options.flits),
    depth: Positive(options.buffer),
    lane_count: draft.ranks.size,
  }

  with_lanes = simulation.run(in_use, draft.columns, receivers, settings)
  if with_lanes.delivered != sent { panic("tables with no cycle can't freeze") }

  without_lanes: Outcome? = if options.compare {
    simulation.run(in_use, draft.columns, receivers, Settings { ..settings, lane_count: none })
  } else {
    none
  }

  Trial { sent, with_lanes, without_lanes }
}
