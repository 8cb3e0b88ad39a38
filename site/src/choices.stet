// The accountant's own decisions about pairing.
import json { Json }
import ./keys { Key }
import ./line { Line }
import ./pairing { SignedPair }

// `pairs` is from the seller's document to the buyer's. No guess is made for one in `kept_apart`.
pub data Choices { pairs: Map<Key, Key> = Map(), kept_apart: Set<Key> = Set() }
pub Choices is Json

pub fn Choices.pair(edit self, sold: Line, bought: Line) {
  @separate(Set.of([keys.of_document(sold), keys.of_document(bought)]))
  @pairs[keys.of_document(sold)] = keys.of_document(bought)
}

pub fn Choices.separate(edit self, documents: Set<Key>) {
  for key in documents {
    @pairs.retain((sold, bought) => sold != key and bought != key)
    @kept_apart.add(key)
  }
}

pub fn Choices.forget(edit self, documents: Set<Key>) {
  @pairs.retain((sold, bought) => not documents.has(sold) and not documents.has(bought))
  for key in documents { _ = @kept_apart.swap_remove(key) }
}

// The documents of a pair that was made by hand are kept apart from all others.
pub fn Choices.overrules(self, pair: SignedPair) -> Bool {
  if pair.basis == :hand { return @pairs.get(pair.host) != pair.guest }
  @kept_apart.has(pair.host) or @kept_apart.has(pair.guest)
}
