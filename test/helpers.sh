# What the shell scripts in this folder share. Each starts in an empty folder, with the built
# program in $PROGRAM.
set -eu

fault() {
  printf '%s\n' "$*" >&2
  exit 1
}

# Runs the program, and checks its exit code and the last line on its standard error.
refuses() {
  expected_code=$1 message=$2
  shift 2
  code=0
  "$PROGRAM" "$@" 2> err || code=$?
  if [ "$code" != "$expected_code" ] || ! tail -n 1 err | grep -qF -- "$message"; then
    fault "$*: expected $expected_code and '$message', but got $code: $(cat err)"
  fi
}

# Starts a case in a new folder of this name, so that it depends on no other. The folder has
# original.ppm and finished.ppm, with their difference finished.rpd and their archive sitting.rpa.
top=$PWD
begin() {
  echo "$1"
  mkdir "$top/$1"
  cd "$top/$1"
  printf 'P6 3 2 255\nabcdefghijklmnopqr' > original.ppm
  printf 'P6 2 2 255\ndefghimnoXYZ' > finished.ppm
  "$PROGRAM" pack original.ppm finished.ppm -o finished.rpd > report
  "$PROGRAM" archive original.ppm finished.ppm -o sitting.rpa
}
