# What the scripts share. This file has no #! line, so it isn't run as a test.

# Waits up to 10 s for a shell condition to hold. Quote it, so that it's expanded afresh at each try.
await() {
  for _ in $(seq 100); do
    if eval "$1"; then return; fi
    sleep 0.1
  done

  echo "in $PWD, this never held: $1" >&2
  exit 1
}
