#!/bin/sh
# Adds the package to a new project, as README.md says to, and checks what its user would see.
set -eu
. test/readme-examples.sh

package=$PWD
work=$(mktemp -d)
trap 'rm -rf "$work"' EXIT
cd "$work"
stet new user tool empty
cd user
stet add "$package" lab/episodes > ../notice
echo '  may use Random' >> package.stet

echo "The user is warned of out_of_numbers, but of no unproved guard or loop."
cat ../notice
grep -qF 'has 1 call of `panic`. ' ../notice

echo "The README's examples print what their comments say."
check_readme_examples "$package/README.md" src/main.stet lab/episodes

# A user's release proves some of the package's claims again, for the user's own type of step.
echo "A program whose steps are records can be released."
cat > src/main.stet << 'END'
import lab/episodes { Ring, Shape }

data Reading { sensors: List<F64>, label: Text, reward: F64 }

fn main() {
  var ring = Ring<Reading>.new(4, Shape(3, pad_before: 2))
  episode = ring.open()
  ring.append(episode, Reading { sensors: [0.5], label: "a", reward: 1.0 })
  ring.finish(episode)
  ring.abandon(ring.open())
  ring.set_starting_weight(3)
  ring.set_shape(Shape(1))
  ring.set_capacity(2)
  for draw in ring.draw_batch(2, seed: 1).draws { ring.set_weight(draw.window.handle, 5) }
  window = ring.duplicate().window(0) else return
  Console.print("{window.steps.map(step => step.label).join(",")}")
}
END
stet release
test "$(out/main)" = a

echo "A ring can't be copied, since the copy would accept the original's handles."
cat > src/main.stet << 'END'
import lab/episodes { Ring, Shape }

fn main() {
  var training = Ring<Int>.new(4, Shape(2))
  var validation = copy training
  Console.print("{training.open() == validation.open()}")
}
END
if stet check > ../refusal 2>&1; then exit 1; fi
grep unique ../refusal
