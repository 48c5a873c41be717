// Chooses between the shortest routes and detours, as the options allow. It reports nothing.
import ./acceptance { Accepted }
import ./detours { Detours }
import ./fabric { Fabrics }
import ./lanes { Route }
import ./options { Options }
import ./planning { Plan }
import ./promises { detours_at_most }
import ./rerouting
import ./tables { Column }

// Tables that haven't been through the final check yet. `ranks` is as in a Plan.
pub data Draft {
  fabrics: read Fabrics,
  columns: List<Column>,
  ranks: List<List<Int>>,
  detours: Detours?,  // only measured with `--detour`
}

// The shortest routes, which have their lanes as far as the refused one.
pub data Unfinished {
  columns: List<Column>,
  refused: Route,
  extra_needed: Size?,  // with `--detour`, the least `--max-extra` that accepts the detours
}

pub type Tables = drafted(Draft) | unfinished(Unfinished)

// `load` is that of the routes in these tables.
pub data Choice { tables: Tables, load: List<Int> }

pub spec fn Draft.keeps_to(self, options: Options) -> Bool {
  in_use = @fabrics.in_use.value
  @ranks.size <= options.lanes
    and (if options.max_extra is some(most) { detours_at_most(in_use, @columns, most) })
    and if options.detour {
      @detours is some(measured) and measured.covers(in_use, @columns)
    }
}

pub fn choose_routes(fabrics: Fabrics, options: Options) -> Choice {
  claim if result.tables is :drafted(draft) { draft.fabrics == fabrics and draft.keeps_to(options) }
  claim if result.tables is :unfinished(_) { not options.detour or options.max_extra is not none }

  in_use = fabrics.in_use.value
  Plan { columns, load, lanes } = take planning.plan(in_use, options.lanes)
  match take lanes {
    :suffice(ranks) => {
      measured: Detours? = if options.detour { detours.measure(in_use, columns) } else { none }
      if measured is some(found) and found.worst.extra > 0 {
        panic("the planned routes are the shortest")
      }

      Choice { tables: :drafted(Draft { fabrics, columns, ranks, detours: measured }), load }
    }
    :fall_short(refused) if options.detour => {
      moved = rerouting.reroute(in_use, columns, load, options.lanes)
      measured = detours.measure(in_use, moved.columns)
      extra_needed = measured.worst.extra
      if not options.allows_extra(extra_needed) {
        return Choice { tables: :unfinished(Unfinished { columns, refused, extra_needed }), load }
      }

      draft = Draft {
        fabrics,
        columns: take moved.columns,
        ranks: take moved.ranks,
        detours: measured,
      }

      Choice { tables: :drafted(draft), load: take moved.load }
    }
    :fall_short(refused) => Choice {
      tables: :unfinished(Unfinished { columns, refused, extra_needed: none }),
      load,
    }
  }
}

pub fn Draft.accept(self) -> Accepted {
  claim result.fabrics == @fabrics and result.lane_count == @ranks.size

  acceptance.accept(@fabrics, @columns, @ranks) else panic("the tables failed their final check")
}
