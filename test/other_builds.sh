#!/bin/sh
# Checks that JavaScript and Wasm builds give the same orders, refusals and figures as native ones.

if ! command -v node > /dev/null; then
  echo "running JavaScript and Wasm needs Node" > "$SKIP_FILE"
  exit 0
fi

stet test --js tests/model.tests && stet test --wasm tests/model.tests
