// What a store keeps of one episode.

part of store

pub type Episode<Step: Owned> {
  status: Status = :open,
  pub readonly evicted: Size = 0,  // This is also the position of the first of `steps`.
  pub readonly steps: LeanQueue<Step> = LeanQueue(),
  regrowth: Regrowth = Regrowth(),
}
  claim @evicted + @steps.size() <= 1 << 56

fn Episode.extent(self) -> Extent {
  Extent { first: @evicted, end: @evicted + @steps.size(), status: @status }
}

// Whether it's closed and has no steps left, so that the store can forget it.
fn Episode.is_spent(self) -> Bool { @steps.size() == 0 and @status is not :open }

fn Episode.push(edit self, take step: Step) {
  claim @status == old @status and @evicted == old @evicted
  claim identical(@steps.items(), old @steps.items() + [old step])

  if @evicted + @steps.size() == 1 << 56 { out_of_numbers() }
  @regrowth.make_room(edit @steps)
  @steps.push(step)
}

fn Episode.drop_first(edit self) {
  require @steps.size() > 0, @evicted < 1 << 56

  _ = @steps.pop()
  @evicted += 1
}
