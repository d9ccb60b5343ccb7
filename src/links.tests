import ./model { Merges }

type Record = Int where 0 <= it < 8
type Pairs = List<(Record, Record)> where it.size <= 4

test "records are linked just if a chain of moves connects them" (runs: List<Pairs>) {
  var links = Links(), merges = Merges {}
  for pairs in runs {
    moves = pairs.map(((from, to)) => Move { from: "d{from}", to: "d{to}" })
    links = links.after(moves)
    for move in moves {
      for donor in [move.from, move.to] { merges.seen.push_unique((move.from + move.to, donor)) }
    }

    for one in 0..8 {
      records = merges.records_of("d{one}")
      for other in 0..8 {
        expect (links.person("d{one}") == links.person("d{other}")) == records.has("d{other}")
      }
    }
  }
}
