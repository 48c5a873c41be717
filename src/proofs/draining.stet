// Why a fabric with just the undrained cables is what the wiring's text and the drains ask for.
part of draining

proof fn fits_input(input: [u8], cluster: Wiring, drains: [Text], rest: Fabric) {
  require cluster.is_read_from(input), is_rest(cluster, drains, rest)
  claim has_all_but_drained(input, drains, rest)
  claim avoids_failed_ports(input, rest)
  claim avoids_drained_ports(input, drains, rest)

  // Two switches never share a name, so a line can only describe the cable that was read from it.
  prove every line in lines_of(input) {
    every cable: Cable {
      if describes_cable(line, rest.switches, cable) { cluster.cables.has(cable) }
    }
  }
}

pub proof fn fits_any_input(cluster: Wiring, drains: [Text], rest: Fabric) {
  require is_rest(cluster, drains, rest)
  claim every input: List<u8> {
    if cluster.is_read_from(input) { is_in_use(input, drains, rest) }
  } by {
    fits_input(input, cluster, drains, rest)
  }
}
