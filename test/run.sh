#!/bin/sh
# Tests the output and exit codes of the built program, $PROGRAM. It runs in an empty folder.
set -eu

# Runs a command, saves what it prints in the files out and err, and checks its exit code.
expect_exit() {
  expected_code=$1
  shift
  code=0
  "$@" > out 2> err || code=$?
  if [ "$code" != "$expected_code" ]; then
    echo "$*: expected exit code $expected_code, but got $code: $(cat err)"
    exit 1
  fi
}

expect_text() {
  grep -qF -- "$2" "$1" || { echo "expected '$2' in $1, but got: $(cat "$1")"; exit 1; }
}

cat > config.json <<'END'
{
  "registries": {"residence": {"url": "http://127.0.0.1:1", "sensitivity": 1, "max_concurrent": 2}},
  "facts": {"resident": {"registry": "residence", "document": "Utility bill"}},
  "permits": {"parking": {"fact": "resident"}}
}
END
echo '{"id": "A1", "applicant": "ann", "permit": "parking", "consents": ["residence"]}' > batch

# Nothing listens at the registry's address.
expect_exit 0 "$PROGRAM" --config config.json batch
expect_text out '"outcome":"needs_documents"'
expect_text out '"reason":"no_answer"'

expect_exit 2 "$PROGRAM" --config missing batch
expect_text err 'no such file or folder'

expect_exit 0 "$PROGRAM" --help
expect_text out usage
