<!doctype html>
<html lang="en">
<head>
  <meta charset="utf-8">
  <meta name="viewport" content="width=device-width, initial-scale=1">
  <title>The Cabinetmaker's Last Box</title>
  <meta name="description" content="A wooden puzzle box with twelve sliding bars. Feel for the hidden notches, and free the drawer.">
  <link rel="icon" href="/icon.svg">
  %SCRIPTS%
  %STYLES%
</head>
<body></body>
</html>
