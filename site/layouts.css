/*
The page has three layouts, and each has a second arrangement for a pause.

  large      A desktop or a tablet. Rules that name no layout are written for this one.
  upright    A phone that's upright, or any narrow window.
  sideways   A phone that's held sideways, or any low window.

Upright and sideways are both "small" as well, for what they share.

Browsers can't yet give a media query a name, so each is written once here, and names <main> as a
container. Any sheet can then say `@container small (width) { … }`. The `(width)` is always true,
and is only there since a query has to ask something.

A few parts also change at a size of their own, by a plain media query beside their rules:

  style.css           the title at 380 wide, and a pause's columns at 1000
  dashboard.css       two rows at 700 wide, and a pause's short form under 1200 wide or 701 high
  talk.css            closer type on the smaller phones, and in any low window
  logbook_sheet.css   lower blank pictures at 700 wide
  pause_label.css     smaller type at 350 wide

src/layout.tests tries windows of each layout.
*/

:root { --edge: 1rem }
main { container-type: size }

@media (max-width: 700px), (max-height: 560px) {
  :root { --edge: 0.5rem }
  main { container-name: small }
}

@media (max-width: 559px), (max-width: 700px) and (min-height: 561px) {
  main { container-name: small upright }
}

@media (max-height: 560px) and (min-width: 560px) {
  main { container-name: small sideways }
}
