#!/bin/sh
# Tests the output and exit codes of the built program, $PROGRAM. It runs in an empty folder.
set -eu

# Runs a command, saves what it prints in the files out and err, and checks its exit code.
expect_exit() {
  expected_code=$1
  shift
  code=0
  "$@" > out 2> err || code=$?
  if [ "$code" != "$expected_code" ]; then
    echo "$*: expected exit code $expected_code, but got $code: $(cat err)"
    exit 1
  fi
}

expect_text() {
  grep -qF -- "$2" "$1" || { echo "expected '$2' in $1, but got: $(cat "$1")"; exit 1; }
}

cat > terms <<'END'
team Ana: 7,000,000
agreement Angel: $800k discount 20%
valuation: $1M to $8M step $1M
raise: $2M
END

expect_exit 0 "$PROGRAM" round terms --valuation 8M --raise 2M
expect_text out '1,000,000   10.00%  $0.8000 (discount)'

expect_exit 0 "$PROGRAM" round terms --valuation 1M --raise 2M
expect_text out 'Impossible: these terms promise 100.00% of the company'

expect_exit 2 "$PROGRAM" round missing --valuation 8M --raise 2M
expect_text err 'no such file or folder'

expect_exit 0 "$PROGRAM" --help
expect_text out usage

# Whatever example the help or a refusal gives for an option, a shell has to pass it on unchanged.
"$PROGRAM" round --help > advice
expect_exit 2 "$PROGRAM" round terms --valuation lots --raise 2M
cat err >> advice
expect_exit 2 "$PROGRAM" round terms --valuation 8M --raise lots
cat err >> advice
sed -n 's/.*such as \([^ ]*\).*/\1/p' advice > examples
[ "$(wc -l < examples)" -eq 4 ] || { echo "expected four examples in: $(cat advice)"; exit 1; }
while read -r example; do
  typed=$(sh -c "echo $example")
  [ "$typed" = "$example" ] || { echo "a shell turns the example $example into $typed"; exit 1; }
  expect_exit 0 "$PROGRAM" round terms --valuation "$typed" --raise "$typed"
done < examples
