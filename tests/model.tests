// A slow, plain statement of proportional mixing, which calls nothing of the package's. It inverts
// one dense matrix for the whole network, and knows nothing of loops or their order.

import big { Integer }

// Nodes 0 to 2 are sources, 3 and 4 are destinations, 5 is a loss, and the rest are junctions.
pub const node_count = 16
pub const sources = [0, 1, 2]
pub const ends = [3, 4, 5]

pub data Flow { from: Int, to: Int, amount: Int }

// If a quantity q enters at node u, each unit of flow at node v holds q * reach[u][v] / divisor.
pub data Model {
  throughput: List<Int>,
  is_fed: List<Bool>,
  reach: List<List<Integer>>,
  divisor: Integer,
}

pub fn Model.of(flows: [Flow]) -> Model {
  throughput = List.filled_by(node_count, node => {
    max(
      flows.sum(flow => if flow.to == node { flow.amount } else { 0 }),
      flows.sum(flow => if flow.from == node { flow.amount } else { 0 }),
    )
  })

  var is_fed = List.filled_by(node_count, node => sources.has(node) and throughput[node] > 0)
  for _ in 0..node_count {
    for flow in flows {
      if flow.amount > 0 and is_fed[flow.from] { is_fed[flow.to] = true }
    }
  }

  // At each fed node, what passes through is what enters there plus what its edges bring.
  var matrix = List.filled(node_count, List.filled(node_count, 0))
  for node in 0..node_count {
    matrix[node][node] = if is_fed[node] { throughput[node] } else { 1 }
  }

  for flow in flows {
    if is_fed[flow.from] { matrix[flow.from][flow.to] -= flow.amount }
  }

  (reach, divisor) = inverse(matrix)
  Model { throughput, is_fed, reach, divisor }
}

// Gauss-Jordan elimination without fractions. It returns the adjugate and the determinant.
fn inverse(matrix: [List<Int>]) -> (List<List<Integer>>, Integer) {
  var rows = List.filled_by(node_count, row => {
    identity = List.filled_by(node_count, column => Int(column == row))
    (matrix[row] + identity).map(n => Integer.from_int(n))
  })

  var previous = Integer.from_int(1)
  for k in 0..node_count {
    pivot = copy rows[k]
    for i, edit row in rows {
      if i == k { continue }
      lead = copy row[k]
      for j, edit cell in row {
        if cell.is_zero() and pivot[j].is_zero() { continue }
        crossed = cell.mul(pivot[k]).sub(lead.mul(pivot[j]))
        cell = (crossed.div_rem_floor(previous) else panic("the matrix is singular")).quotient
      }
    }

    previous = pivot[k]
  }

  (rows.map(row => copy row[node_count..]), previous)
}
