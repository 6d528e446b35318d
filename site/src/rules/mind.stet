// What a manager remembers of the director, and how afraid that has left them.
import ./chart { Mirror }
import ./news { Fear, most_fear }

pub type Reaction = praise | forgive | blame

// What the manager had just done. If they were `caught`, a visit found a fault that they had been
// told of, and had passed as ready.
pub type Occasion = good_news | bad_news | caught

pub data Treatment { week: Int, reaction: Reaction, occasion: Occasion }

// A manager remembers how they were treated, and what they saw the director pass as ready.
pub type Memory = treated(Treatment) | saw_pass(mirror: Mirror, week: Int)

pub const fear_of_a_pass = 2

// Praise teaches people to do more of whatever they were praised for.
table fear_added(reaction: Reaction, occasion: Occasion) -> Int {
  :praise  | :good_news => 1
  :praise  | :bad_news  => -2
  :praise  | :caught    => 2
  :forgive | :good_news => 0
  :forgive | :bad_news  => -1
  :forgive | :caught    => -3
  :blame   | :good_news => 2
  :blame   | :bad_news  => 4
  :blame   | :caught    => 3
}

fn fear_after(fear: Fear, memory: Memory) -> Fear {
  added = match memory {
    :treated(treatment) => fear_added(treatment.reaction, treatment.occasion)
    :saw_pass(_, _) => fear_of_a_pass
  }

  (fear + added).clamp(0, most_fear)
}

spec fn fear_from(temperament: Fear, memories: [Memory]) -> Fear {
  latest = memories.last() else return temperament
  fear_after(fear_from(temperament, memories[..memories.size - 1]), latest)
}

pub type Mind { temperament: Fear, pub readonly fear: Fear, pub readonly memories: List<Memory> }
  // Nothing but their own memories moves a manager's fear from where it began.
  claim @fear == fear_from(@temperament, @memories)
  claim every method { @temperament == old @temperament }

pub fn Mind.new(temperament: Fear) -> Mind {
  claim result.fear == temperament and result.memories.is_empty()

  Mind { temperament, fear: temperament, memories: [] }
}

// Which way each treatment moves a manager's fear.
pub spec fn moves_fear(memory: Memory, before: Fear, after: Fear) -> Bool {
  :treated(treatment) = memory else return after == min(before + 2, 10)
  match (treatment.reaction, treatment.occasion) {
    (:forgive, :good_news) => after == before
    (:forgive, _) | (:praise, :bad_news) => after < before or after == 0
    (:blame, _) | (:praise, _) => after > before or after == most_fear
  }
}

pub fn Mind.remember(edit self, memory: Memory) {
  claim @memories == old @memories + [memory]
  claim moves_fear(memory, old @fear, @fear)

  @fear = fear_after(@fear, memory)
  @memories.push(memory)
}

// This mind as it would be after seeing the director pass some mirrors.
pub fn Mind.after_seeing(self, passes: [Memory]) -> Mind {
  proved require every memory in passes { memory is :saw_pass(_, _) }
  claim result.memories == @memories + passes
  claim result.memories.filter(it => it is :treated(_)) == @memories.filter(it => it is :treated(_))
  claim result.memories.filter(it => it is :saw_pass(_, _))
    == @memories.filter(it => it is :saw_pass(_, _)) + passes
  claim result.fear == min(@fear + 2 * passes.size, 10)
  claim if passes.is_empty() { identical(result, self) }

  proof filter_all(passes, it => it is :saw_pass(_, _))
  var mind = self
  for memory in passes { mind.remember(memory) }
  mind
}
