<!doctype html>
<html lang="en">
<head>
  <meta charset="utf-8">
  <meta name="viewport" content="width=device-width, initial-scale=1">
  <title>When the Low Bid Loses</title>
  <meta name="description" content="Compare two itemized construction bids, and see how small a change in the work makes the cheaper bidder the dearer one.">
  <link rel="icon" href="/icon.svg">
  %SCRIPTS%
  %STYLES%
</head>
<body></body>
</html>
