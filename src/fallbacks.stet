// Which language falls back to which. A language is known here only by its position.

// A language's chain is the language itself, then its parent, then that one's parent, and so on.
pub type Fallbacks { pub readonly chains: List<List<Size>> }
  claim every language, chain in @chains { chain.size > 0 and chain[0] == language }
  // From any language in a chain onward, the chain is that language's own.
  claim every chain in @chains {
    every step, language in chain {
      language < @chains.size and @chains[language] == chain[step..]
    }
  }

// `chain` starts and ends with the language whose parent was refused.
pub data Circular { chain: List<Size> }

// Returns `count` languages that have no parents.
pub fn Fallbacks.new(count: Size) -> Fallbacks {
  claim result.chains.size == count
  claim every language in 0..count { result.parent(language) is none }

  Fallbacks { chains: List.filled_by(count, language => [language]) }
}

pub fn Fallbacks.parent(self, language: Size) -> Size? {
  require language < @chains.size

  @chains[language].get(1)
}

pub fn Fallbacks.set_parent(edit self, child: Size, parent: Size?) {
  require child < @chains.size
  require if parent is some(language) { language < @chains.size }

  // A parent is refused exactly when it is the child, or already falls back to it.
  claim fails == (parent is some(language) and (old @chains)[language].has(child))
  claim if fails { identical(self, old self) }
  claim @chains.size == old @chains.size
  claim if succeeds { @parent(child) == parent }
  claim every other in 0..@chains.size {
    other == child or @parent(other) == (old self).parent(other)
  }

  ancestors: List<Size> = if parent is some(language) { copy @chains[language] } else { [] }
  if ancestors.find(child) is some(step) {
    fail Circular { chain: [child] + ancestors[..step + 1] }
  }

  @chains = @chains.map(chain => rerouted(chain, child, ancestors))
}

// Returns the chain with `ancestors` in place of whatever followed `child`.
fn rerouted(chain: [Size], child: Size, ancestors: [Size]) -> List<Size> {
  step = chain.find(child) else return copy chain
  chain[..step + 1] + ancestors
}

pub proof fn no_chain_is_circular(fallbacks: Fallbacks) {
  claim every chain in fallbacks.chains {
    every i in 0..chain.size {
      every j in 0..i { chain[i] != chain[j] }
    }
  }
}
