# What the scripts in this folder share. It has no #! line, so it isn't run as a test.

# Runs a command with its standard error in `log`, and checks that it exits with this code.
exits_with() {
  expected=$1
  shift
  code=0
  "$@" 2> log || code=$?
  [ "$code" = "$expected" ]
}

# Waits until this condition holds, and fails if the process $worker ends first.
await() {
  until "$@"; do
    kill -0 "$worker"
    sleep 0.05
  done
}

# Prints a view with this id, device and time of day.
view() { echo "{\"id\":\"$1\",\"device\":\"$2\",\"at\":\"2024-05-01T$3:00Z\",\"page\":\"/\"}"; }

# Prints this character this many times.
repeated() { head -c "$2" /dev/zero | tr '\0' "$1"; }
