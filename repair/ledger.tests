import /motion { repair }
import /tests/model
import /tests/random_shows { random_show }

test "a ledger that's updated for each proposal agrees with the model" (seed: u32) {
  (plain, drawn) = random_show(seed, 4, 6, 6)
  figure = Figure { ..plain, air_capacity: seed % 5, tank_size: 1 + seed % 40 }
  var show = copy drawn, ledger = Ledger.new(figure, drawn)
  for proposal in repair(plain, drawn, search_limit: 200).proposals {
    before = copy show
    show = model.applied(show, proposal)
    ledger.update(figure, proof_only(before), show, proposal.affected)
    for frame, state in model.play_air(figure, show) {
      expect ledger.air_at(frame) == state.drawn and ledger.level(figure, frame) == state.level
      expect ledger.shortfall(figure, frame) == state.shortfall
    }
  }
}
