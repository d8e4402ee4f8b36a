# Shared by readme.sh and slow/as-a-user.sh, which read it with `.`. It isn't a test by itself.

# Runs each of the examples in the README $1, and checks that it prints what its comments say. Each
# is written to the file $2, and imports the package as $3.
check_readme_examples() {
  count=$(grep -c '^```stet$' "$1")
  for number in $(seq "$count"); do
    awk -v wanted="$number" '/^```/ { inside = $0 == "```stet" && ++seen == wanted; next } inside' "$1" |
      sed "s|lab/episodes|$3|" > "$2"
    sed -n 's|.*Console.print.*  // ||p' "$2" > "$2.expected"
    stet run "$2" > "$2.printed"
    diff "$2.expected" "$2.printed"
    rm "$2.expected" "$2.printed"
  done
}
