#!/bin/sh
# A program that makes one Pacer has one count. Each of these would give it a second, so none may
# compile.
set -e

mkdir -p tmp
work=$(mktemp -d tmp/one_pacer.XXXXXX)
trap 'rm -rf "$work"' EXIT

# Checks a program whose main has this line.
check() {
  cat > "$work/main.stet" <<END
import benchmarks { Pace, Pacer }
import grants

pub data Survey { pacer: Pacer }

pub fn fetch_with(take pacer: Pacer) {
  with Pace = take pacer, grants.Site = grants.Off {} { _ = benchmarks.fetch_records(["A"]) }
}

fn main() {
  pacer = Pacer.new()
  $1
}
END
  stet check "$work/main.stet" > "$work/said" 2>&1
}

expect_refusal() {
  if check "$1"; then
    echo "This copies a Pacer, and it compiled: $1"
    exit 1
  fi

  grep -qE 'error: (use-after-move|unmet-trait)' "$work/said" || { cat "$work/said"; exit 1; }
}

check 'fetch_with(pacer)' || { cat "$work/said"; exit 1; }
expect_refusal 'for _ in 0..2 { fetch_with(pacer) }'
expect_refusal 'survey = Survey { pacer }; for _ in 0..2 { fetch_with(survey.pacer) }'
expect_refusal 'for _ in 0..2 { fetch_with(copy pacer) }'
