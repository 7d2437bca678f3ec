#!/bin/sh
# Runs the built program, $PROGRAM, on real files. It starts in an empty folder.
set -eu

# Checks the folder kiosk, and expects an exit code and some text. One more source may follow those.
check() {
  code=0
  "$PROGRAM" --calls calls kiosk ${3:+"$3"} > out 2>&1 || code=$?
  if [ "$code" != "$1" ] || ! grep -qF -- "$2" out; then
    echo "expected exit code $1 and '$2', but got $code: $(cat out)"
    exit 1
  fi
}

mkdir kiosk
printf 'thread threading.Thread\nmain-only pygame.display.flip\n' > calls
cat > kiosk/app.py <<'END'
import pygame, threading
open("was-run", "w")
threading.Thread(target=lambda: pygame.display.flip())
END

check 1 'kiosk/app.py:3:48: pygame.display.flip() updates the screen'
test ! -e was-run
test "$(ls -A kiosk)" = app.py

# A report that's lost isn't taken for one that was given.
if [ -w /dev/full ]; then
  code=0
  "$PROGRAM" --calls calls kiosk > /dev/full 2> out || code=$?
  test "$code" = 3
  grep -qF 'the output is incomplete' out
fi

ln -s .. kiosk/shared
check 1 'not following the link shared, in kiosk'
ln -s .. kiosk/shared.v2
check 1 'not following the link shared.v2, in kiosk'

# A file that can't be read stops the check.
ln -s missing.py kiosk/broken.py
check 2 'kiosk/broken.py: no such file or folder'

# Whatever a freezing script and its folder are called, it's either reported or said to be left out.
mv kiosk/app.py freezing
for folder in lib lib.v2 lib.py 'old lib'; do
  for file in app.py app.pyw app.v2.py; do
    rm -rf kiosk
    mkdir -p "kiosk/$folder"
    : > kiosk/empty.py
    cp freezing "kiosk/$folder/$file"
    check 1 "kiosk/$folder/$file:3:48"

    mv "kiosk/$folder" kiosk/.elsewhere
    ln -s .elsewhere "kiosk/$folder"
    case $folder in
      *.py) check 2 "kiosk/$folder" ;;
      *) check 0 "not following the link $folder, in kiosk" ;;
    esac
  done
done

# Code that's imported through a skipped link stops the check, unless it's named as a source too.
rm -rf kiosk
mkdir -p kiosk/env/lib shared
cp freezing shared/sensor.py
ln -s ../shared kiosk/common
ln -s lib kiosk/env/lib64
echo 'import threading' > kiosk/app.py
check 0 'not following the link env/lib64, in kiosk'

echo 'from common import sensor' >> kiosk/app.py
check 2 'kiosk/app.py:2: this import leads into the link kiosk/common, so name that as a source too'
check 1 'kiosk/common/sensor.py:3:48' kiosk/common
check 1 'shared/sensor.py:3:48' shared
