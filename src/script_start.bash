#!/bin/bash
# Makes the folder of links that `whichtool pin` planned. It may be run more than once.
set -eu
shopt -s dotglob nullglob
export LC_ALL=C  # Names are bytes.

# Programs are started by `command -p`, since PATH may lead to a pinned ln or rm.

stop() {
  printf 'whichtool: %q %s\n' "$1" "$2" >&2
  exit 1
}

enter_folder() {
  if [[ ! -d $1 ]]; then
    command -p mkdir -- "$1"
    command -p chmod a+rx -- "$1"  # Every user's search has to get in.
  fi
  cd -P -- "$1"
  [[ $PWD == "$1" ]] || stop "$1" "now leads to another folder"
}

expect_link_or_nothing() {
  [[ -L ./$1 || ! -e ./$1 ]] || stop "$PWD/$1" "isn't a symbolic link"
}

put_link() {
  expect_link_or_nothing "$1"
  if [[ ! -L ./$1 ]]; then
    command -p ln -sT -- "$2" "./$1"
  elif [[ $(command -p readlink -n -- "./$1" && echo .) != "$2." ]]; then
    command -p ln -sfT -- "$2" "./$1"
  fi
}

remove_link() {
  expect_link_or_nothing "$1"
  command -p rm -f -- "./$1"
}

expect_count() {
  local names=(*)
  [[ ${#names[@]} == "$1" ]] || stop "$PWD" "holds something that wasn't planned, so run pin again"
}
