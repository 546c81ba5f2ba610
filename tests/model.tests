// Runs a volume beside the plainest file system there is: a list of bytes for each name.

import hotextents { Options, Volume }
import random

const block_size = 4
const slow_blocks = 40

type Name = a | b | c
type Offset = Int where 0 <= it <= 64
type Length = Int where 0 <= it <= 24

type Step =
  | write(Name, Offset, Length)
  | read(Name, Offset, Length)
  | resize(Name, Offset)
  | remove(Name)

type Trial { volume: Volume, model: Map<Text, List<u8>> = Map(), rng: random.Rng = random.new(1) }

fn Trial.new() -> Trial {
  Trial { volume: Volume(Options { daily_blocks: 0, fast_blocks: 6, slow_blocks, block_size }) }
}

fn Trial.open(edit self, name: Name) -> hotextents.Handle {
  if @model.has(name.name) { return @volume.open(name.name) }
  @model[name.name] = []
  @volume.create(name.name)
}

fn Trial.used_blocks(self) -> Int {
  @model.values().sum(bytes => bytes.size.ceil_div(block_size))
}

fn Trial.fits(self, name: Name, size: Int) -> Bool {
  others = @used_blocks() - @model[name.name].size.ceil_div(block_size)
  others + size.ceil_div(block_size) <= slow_blocks
}

fn Trial.apply(edit self, step: Step) {
  match step {
    :write(name, offset, size) => {
      file = @open(name)
      bytes = @rng.bytes(size)
      if size > 0 and not @fits(name, offset + size) {
        expect @volume.write(file, offset, bytes) fails :no_space
        return
      }

      @volume.write(file, offset, bytes)
      for i, byte in bytes {
        @model[name.name].grow_to(offset + i + 1, 0)
        @model[name.name][offset + i] = byte
      }
    }
    :read(name, offset, size) => {
      var file = @open(name)
      bytes = @model[name.name]
      expect @volume.read(edit file, offset, size)
        == bytes[min(offset, bytes.size)..].first_items(size)
    }
    :resize(name, size) => {
      file = @open(name)
      if not @fits(name, size) {
        expect @volume.resize(file, size) fails :no_space
        return
      }

      @volume.resize(file, size)
      @model[name.name].truncate(size)
      @model[name.name].grow_to(size, 0)
    }
    :remove(name) => if @model.swap_remove(name.name) is none {
      expect @volume.remove(name.name) fails :not_found
    } else {
      @volume.remove(name.name)
    }
  }
}

// This reads a copy of the volume, so that checking leaves no trace on it.
fn Trial.check(self) {
  var volume = copy @volume
  expect volume.names() == @model.keys().sorted()
  expect volume.stats().free_slow_blocks == slow_blocks - @used_blocks()
  for name, bytes in @model {
    var file = volume.open(name)
    expect volume.read(edit file, 0, 1000) == bytes
  }
}

test "a volume agrees with the model" (steps: List<Step>) {
  var trial = Trial()
  for step in steps {
    trial.apply(step)
    trial.check()
  }
}
