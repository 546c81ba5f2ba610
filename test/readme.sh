#!/bin/sh
# Runs the examples in README.md as they're shown, in a new program that has added the package.
set -e
package=$PWD
work=$(mktemp -d)
trap 'rm -rf "$work"' EXIT

# Prints the README's nth block of code in a language.
example() {
  awk -v fence='```'"$1" -v n="$2" '
    $0 == "```" { inside = 0 }
    inside { print }
    $0 == fence && ++seen == n { inside = 1 }
  ' "$package/README.md"
}

cd "$work"
stet new harbor tool empty
cd harbor
stet add "$package" studio/hotextents

example stet 1 > src/main.stet
example text 1 > expected.txt
stet run > printed.txt
diff expected.txt printed.txt

# Runs one of the examples of `save`, on a slow device of 250 blocks where the scene has 100.
check_save() {
  cat > src/main.stet <<END
import studio/hotextents { Options, Volume }

$(example stet "$1")

fn try_to_save(edit volume: Volume, blocks: Size) {
  save(edit volume, List.filled(blocks * 4096, u8(7))) catch e {
    Console.print("{if e is :no_space { "no space" } else { "{e}" }}: {volume.names().join(" ")}")
    return
  }

  Console.print("saved: {volume.names().join(" ")}")
}

fn main() {
  var volume = Volume(Options { fast_blocks: 40_000, slow_blocks: 250, daily_blocks: 40_000 })
  volume.resize(volume.create("harbor.scene"), 100 * 4096)
$2
}
END
  stet run > printed.txt
  diff - printed.txt
}

check_save 2 '  try_to_save(edit volume, 200)
  try_to_save(edit volume, 100)' <<END
no space: harbor.scene
saved: harbor.scene
END

check_save 3 '  try_to_save(edit volume, 100)
  try_to_save(edit volume, 100)
  volume.remove("harbor.previous")
  try_to_save(edit volume, 100)
  go_back(edit volume)
  Console.print(volume.names().join(" "))' <<END
saved: harbor.previous harbor.scene
no space: harbor.previous harbor.scene
saved: harbor.previous harbor.scene
harbor.scene
END
