// Why a fabric with just the undrained cables is what the wiring's text and the drains ask for.
part of draining

proof fn fits_input(input: [u8], cluster: Wiring, drains: [Text], in_use: Fabric) {
  require cluster.is_read_from(input), has_undrained_cables(cluster, drains, in_use)
  claim has_all_but_drained(input, drains, in_use)
  claim avoids_failed_ports(input, in_use)
  claim avoids_drained_ports(input, drains, in_use)

  // Two switches never share a name, so a line can only describe the cable that was read from it.
  prove every line in lines_of(input) {
    every cable: Cable {
      if describes_cable(line, in_use.switches, cable) { cluster.cables.has(cable) }
    }
  }
}

pub proof fn fits_any_input(cluster: Wiring, drains: [Text], in_use: Fabric) {
  require has_undrained_cables(cluster, drains, in_use)
  claim every input: List<u8> {
    if cluster.is_read_from(input) { is_in_use(input, drains, in_use) }
  } by {
    fits_input(input, cluster, drains, in_use)
  }
}
