# For the scripts beside it, which compare how long two runs of the program take.

# timed OUT SECONDS ARGUMENT... puts a run's answer and exit code in OUT, and its milliseconds in $took.
timed() {
  out=$1 seconds=$2 code=0
  shift 2
  start=$(date +%s%3N)
  timeout "$seconds" "$PROGRAM" -p policy.json "$@" > "$out" || code=$?
  took=$(($(date +%s%3N) - start))
  [ "$code" != 124 ] || { echo "$*: took over $seconds s"; exit 1; }
  [ "$code" -le 1 ] || { echo "$*: exited with $code"; exit 1; }
  echo "exit $code" >> "$out"
}

# The seconds that are so many times the last run's, with a few to spare for a busy machine.
times_as_long() { echo $(($1 * took / 1000 + 5)); }
