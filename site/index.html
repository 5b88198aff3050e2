<!doctype html>
<html lang="en">
<head>
  <meta charset="utf-8">
  <meta name="viewport" content="width=device-width, initial-scale=1">
  <title>The Test Was Interrupted</title>
  <meta name="description" content="A proctor's guide to an interrupted exam: who can resume, how many minutes each pupil is owed, and who needs a makeup.">
  <link rel="icon" href="favicon.svg">
  %SCRIPTS%
  %STYLES%
</head>
<body></body>
</html>
