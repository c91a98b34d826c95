// Ways to describe a sequence that no renaming can change. In generated code many lines have the
// same fixed tokens, and only the way that their names are used tells them apart.

import ./sequences { Id, Sequences }

// What's kept of each name. An edit spoils the distances that span it, and the counts of the names
// that are in it, so neither is always the better one.
pub type Detail = nothing | distance_to_last_use | number_of_uses

// Returns a key for each token. A renamable name's is negative, so that it can't equal an id.
pub fn describe(sequences: Sequences, ids: [Id], detail: Detail) -> List<Int> {
  proved require every id in ids { sequences.has_id(id) }
  claim result.size == ids.size

  details = match detail {
    :nothing => List.filled(ids.size, 0)
    :distance_to_last_use => distances(ids, sequences.tokens.size)
    :number_of_uses => use_counts(sequences, ids)
  }

  List.filled_by(ids.size, i => if sequences.is_renamable(ids[i]) {
    sequences.shape(ids[i]) - details[i]
  } else {
    sequences.shape(ids[i])
  })
}

// A first use has the distance 0.
fn distances(ids: [Id], id_count: Size) -> List<Int> {
  proved require every id in ids { 0 <= id < id_count }
  claim result.size == ids.size and every detail in result { 0 <= detail <= ids.size }

  var last_use = List<Int?>.filled(id_count, none), found = List<Int>()
  for i, id in ids {
    found.push(i - (last_use[id] else i))
    last_use[id] = i
  }

  found
}

fn use_counts(sequences: Sequences, ids: [Id]) -> List<Int> {
  proved require every id in ids { sequences.has_id(id) }
  claim result.size == ids.size and every detail in result { 0 <= detail <= ids.size }

  counts = sequences.count_uses(ids)
  ids.map(id => counts[id])
}
