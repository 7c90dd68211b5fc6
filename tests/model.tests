// A slow, plain statement of proportional mixing, which calls nothing of the package's. It inverts
// one dense matrix for the whole network, and knows nothing of loops or their order.

import big { Integer }

pub const node_count = 16

pub data Flow { from: Int, to: Int, amount: Integer }

// If a quantity q enters at node u, each unit of flow at node v holds q * reach[u][v] / divisor.
pub data Model {
  throughput: List<Integer>,
  is_fed: List<Bool>,
  reach: List<List<Integer>>,
  divisor: Integer,
}

pub fn Model.of(sources: [Int], flows: [Flow]) -> Model {
  var throughput = List.filled(node_count, Integer.from_int(0))
  for flow in flows {
    throughput[flow.to] = throughput[flow.to].add(flow.amount)
    if sources.has(flow.from) {
      throughput[flow.from] = throughput[flow.from].add(flow.amount)
    }
  }

  var is_fed = List.filled_by(node_count, node => sources.has(node) and throughput[node].sign() > 0)
  for _ in 0..node_count {
    for flow in flows {
      if flow.amount.sign() > 0 and is_fed[flow.from] { is_fed[flow.to] = true }
    }
  }

  // At each fed node, what passes through is what enters there plus what its edges bring.
  var matrix = List.filled(node_count, List.filled(node_count, Integer.from_int(0)))
  for node in 0..node_count {
    matrix[node][node] = if is_fed[node] { throughput[node] } else { Integer.from_int(1) }
  }

  for Flow { from, to, amount } in flows {
    if is_fed[from] { matrix[from][to] = matrix[from][to].sub(amount) }
  }

  (reach, divisor) = inverse(matrix)
  Model { throughput, is_fed, reach, divisor }
}

// Gauss-Jordan elimination without fractions. It returns the adjugate and the determinant.
fn inverse(matrix: [List<Integer>]) -> (List<List<Integer>>, Integer) {
  var rows = List.filled_by(node_count, row => {
    matrix[row] + List.filled_by(node_count, column => Integer.from_int(Int(column == row)))
  })

  var previous = Integer.from_int(1)
  for k in 0..node_count {
    pivot = copy rows[k]
    for i, edit row in rows {
      if i == k { continue }
      lead = copy row[k]
      for j, edit cell in row {
        if cell.is_zero() and pivot[j].is_zero() { continue }
        crossed = cell.mul(pivot[k]).sub(lead.mul(pivot[j]))
        cell = (crossed.div_rem_floor(previous) else panic("the matrix is singular")).quotient
      }
    }

    previous = pivot[k]
  }

  (rows.map(row => copy row[node_count..]), previous)
}
