import ./pairing { Pairing }
import ./samples { design_of, with_repeat }

type OneToTwelve = Int where 1 <= it <= 12

test "pictures that fit into blocks keep their lags with no search" (
  shortest: OneToTwelve,
  short_blocks: OneToTwelve,
  long_blocks: OneToTwelve,
) {
  trials = shortest * short_blocks + (shortest + 1) * each(0, long_blocks)
  design = with_repeat(design_of([trials]), 0, trials, shortest - 1, shortest)
  var rng = random.new(1)
  items = List.filled_by(trials, slot => Stimulus { condition: 1, picture: slot })
  expect Pairing.new(design, weave(design, items, :blocks, edit rng)).strays.is_empty()
}
