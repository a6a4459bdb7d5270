// Works out how the oil divides among the channels. It flows as current does through resistors: the
// pump pushes in a fixed amount at the inlet, and the outlets are open, so they have no pressure.
import ./channel { Channel, pump_flow }
import ./lattice { Peg, peg_count, reach }

// The flow in each channel, which is negative if it runs against the way that the channel faces.
// Nothing flows unless some path leads from the inlet to an outlet.
pub fn flows(channels: [Channel]) -> List<Int> {
  claim result.size == channels.size
  claim every flow in result { -pump_flow <= flow <= pump_flow }

  var network = Network()
  for channel in channels {
    network.join(channel.from, channel.to, 1.0 / channel.resistance())
  }

  for peg in 0..peg_count { network.eliminate(peg) }
  pressures = network.pressures()

  channels.map(channel => {
    flow = (pressures[channel.from] - pressures[channel.to]) / channel.resistance()
    (flow * hair_over_one).round().to_int_clamped(-pump_flow, pump_flow)
  })
}

// A flow often ends in exactly a half, where the errors of floating point would round two equal
// branches apart, and so settle their tie. This tips every such flow the same way.
const hair_over_one = 1.0 + 1.234_567e-9

// Each peg has a conductance to the `reach` pegs after it, and a `drain`, which is its conductance
// straight to the outlets. `supply` is the oil that's pumped in at it.
type Network { conductances: List<F64>, drain: List<F64>, supply: List<F64> }

fn Network.new() -> Network {
  var supply = List.filled(peg_count, 0.0)
  supply[lattice.inlet] = F64(pump_flow)
  Network {
    conductances: List.filled(peg_count * reach, 0.0),
    drain: List.filled(peg_count, 0.0),
    supply,
  }
}

// Where the conductance between two pegs is kept.
fn slot(peg: Int, later: Int) -> Int { peg * reach + later - peg - 1 }

// The first peg that is too far on to be joined to this one.
fn end_of_reach(peg: Int) -> Int { min(peg + reach + 1, peg_count) }

fn Network.join(edit self, a: Peg, b: Peg, conductance: F64) {
  match (lattice.outlet_at(a), lattice.outlet_at(b)) {
    (none, none) => @conductances[slot(min(a, b), max(a, b))] += conductance
    (none, some(_)) => @drain[a] += conductance
    (some(_), none) => @drain[b] += conductance
    (some(_), some(_)) => {}
  }
}

// The conductance from a peg to everything that's left once the pegs before it are gone.
fn Network.total_at(self, peg: Int) -> F64 {
  var total = @drain[peg]
  for later in peg + 1..end_of_reach(peg) { total += @conductances[slot(peg, later)] }
  total
}

// Takes a peg out, and joins its neighbors to each other in its place, so that they can't tell the
// difference. This is the star-mesh transform. It never subtracts, so rounding can't make a sealed
// part of the network seem to leak.
fn Network.eliminate(edit self, peg: Int) {
  total = @total_at(peg)
  if total == 0.0 { return }

  end = end_of_reach(peg)
  for near in peg + 1..end {
    share = @conductances[slot(peg, near)] / total
    if share == 0.0 { continue }

    @drain[near] += @drain[peg] * share
    @supply[near] += @supply[peg] * share
    for far in near + 1..end {
      @conductances[slot(near, far)] += @conductances[slot(peg, far)] * share
    }
  }
}

// Puts the eliminated pegs back, last first. Each one's pressure follows from those after it.
fn Network.pressures(self) -> List<F64> {
  var pressures = List.filled(peg_count, 0.0)
  for peg in reverse 0..peg_count {
    total = @total_at(peg)

    // If the pump's oil has reached a peg with no way on, the network is sealed.
    if total == 0.0 and @supply[peg] > 0.0 { return List.filled(peg_count, 0.0) }
    if total == 0.0 { continue }

    var push = @supply[peg]
    for later in peg + 1..end_of_reach(peg) {
      push += @conductances[slot(peg, later)] * pressures[later]
    }

    pressures[peg] = push / total
  }

  pressures
}
