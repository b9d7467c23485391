# How the scripts beside this one run the built program, $PROGRAM. Each starts in an empty folder.

# expect_exit CODES [-p POLICY] [-l LOG] [-t SECONDS] COMMAND...
# Runs a command, and stops the script unless it exits in time with one of CODES, such as 1 or "0 2".
# It leaves the answer in ./out, any complaint in ./err, the exit code in $code and the milliseconds
# in $took.
expect_exit() {
  codes=$1 policy=policy.json log=log.txt seconds=120 OPTIND=1
  shift
  while getopts p:l:t: option; do
    case $option in
      p) policy=$OPTARG ;;
      l) log=$OPTARG ;;
      t) seconds=$OPTARG ;;
      *) exit 1 ;;
    esac
  done
  shift $((OPTIND - 1))

  code=0 start=$(date +%s%3N)
  timeout "$seconds" "$PROGRAM" -p "$policy" -l "$log" "$@" > out 2> err || code=$?
  took=$(($(date +%s%3N) - start))
  case " $codes " in *" $code "*) return ;; esac

  if [ "$code" = 124 ]; then
    echo "$*: took over $seconds s" >&2
  else
    echo "$*: exited with $code, not $codes: $(cat err; head -n 5 out)" >&2
  fi
  exit 1
}

# The seconds that are so many times the last run's, with a few to spare for a busy machine.
times_as_long() { echo $(($1 * took / 1000 + 5)); }
