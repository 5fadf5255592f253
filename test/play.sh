#!/bin/sh
# Starts the built server, opens its first screen in Chromium, and saves a picture in tmp/frames.png.
# It fails on a 500, or if the page is blank, or logs or throws an error.
# It's skipped if Chromium doesn't start. To have it fail instead, as in CI, remove --skip-without-chromium.
cd "$(dirname "$0")/.." || exit

# Chromium's network service is kept in the browser's own process. As a process of its own, it outlives the
# browser for a moment, and saves a file in the profile that's being deleted, which fails a good run with ENOTEMPTY.
if chromium=$(command -v chromium); then
  mkdir -p tmp/play || exit
  cat > tmp/play/chromium <<END
#!/bin/sh
exec "$chromium" --enable-features=NetworkServiceInProcess2 "\$@"
END
  chmod +x tmp/play/chromium || exit
  PATH="$PWD/tmp/play:$PATH"
fi

exec node "$STET_ROOT/web/browser/screenshots.mjs" --skip-without-chromium "$PROGRAM" tmp/frames.png
