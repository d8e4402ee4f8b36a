#!/bin/sh
# Adds the package to a new project, as README.md says to, and checks what its user would see.
set -eu

package=$PWD
work=$(mktemp -d)
trap 'rm -rf "$work"' EXIT
cd "$work"
stet new user tool empty
cd user
stet add "$package" lab/episodes
echo '  may use Random' >> package.stet

echo "The README's example prints what its comments say."
sed -n '/^```stet$/,/^```$/p' "$package/README.md" | grep -v '^```' > src/main.stet
sed -n 's|.*Console.print.*  // ||p' src/main.stet > ../expected
stet run > ../printed
diff ../expected ../printed

echo "A ring can't be copied, since the copy would accept the original's handles."
cat > src/main.stet << 'END'
import lab/episodes { Ring, Shape }

fn main() {
  var training = Ring<Int>.new(4, Shape(2))
  var validation = copy training
  Console.print("{training.open() == validation.open()}")
}
END
if stet check > ../refusal 2>&1; then exit 1; fi
grep unique ../refusal
