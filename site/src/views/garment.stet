// A little drawing of each kind of clothing.
import ../rules/clothes { Color, Kind }

// These are SVG paths in a square of 48 units.
table outline(kind: Kind) -> Literal {
  :snowsuit  => "M18 11a6.5 7 0 1 1 12 0l5 2 7 15-5 2-5-9 2 24h-8l-2-13-2 13h-8l2-24-5 9-5-2 7-15z"
  :coat      => "M17 6h14l1 4 6 2 7 22-6 2-4-12 1 19H12l1-19-4 12-6-2 7-22 6-2z"
  :sweater   => "M18 8q6 6 12 0l8 3 7 23-6 2-4-13v19H13V23L9 36l-6-2 7-23z"
  :raincoat  => "M17 13a7.5 8 0 1 1 14 0l5 2 8 18-5 2-6-11 4 20H11l4-20-6 11-5-2 8-18z"
  :swimsuit  => "M15 5h4q5 10 10 0h4q0 9 2 12-4 8 0 16-7 2-8 10h-6q-1-8-8-10 4-8 0-16 2-3 2-12z"
  :shorts    => "M11 12h26l5 23-15 3-3-13-3 13-15-3z"
  :top       => "M18 9q6 6 12 0l7 2 8 10-7 5-3-4v19H13V22l-3 4-7-5 8-10z"
  :pants     => "M14 4h20l3 40H27l-3-26-3 26H11z"
  :dress     => "M19 5q5 6 10 0l6 2 4 7-5 3-3-3v7l10 20q-17 6-34 0l10-20v-7l-3 3-5-3 4-7z"
  :sleepsuit => "M19 5q5 5 10 0l5 2 10 11-4 4-8-7 2 24q5 2 3 6H27l-3-14-3 14H11q-2-4 3-6l2-24-8 7-4-4L14 7z"
}

table stitching(kind: Kind) -> Literal {
  :snowsuit  => "M24 13v16M21 10a3.5 4 0 1 1 6 0l-3 3zM15 41h7M26 41h7"
  :coat      => "M24 12v31M16 10q8 4 16 0M21 19h6M21 25h6M21 31h6M15 37h5M28 37h5"
  :sweater   => "M13 38h22M13 24l3.7-3 3.6 3 3.7-3 3.7 3 3.6-3 3.7 3M17 30h.1M24 30h.1M31 30h.1"
  :raincoat  => "M24 16v28M20.5 12a4 4.5 0 1 1 7 0l-3.5 4zM16 34l4 2M32 34l-4 2M27 22h.1M27 28h.1"
  :swimsuit  => "M15 20q4.5-3 9 0t9 0M15 27q4.5-3 9 0t9 0"
  :shorts    => "M10 17h28M24 17l-2 4M24 17l2 4"
  :top       => "M13 26h22M13 32h22"
  :pants     => "M14 9h20M24 9v6M14 15q5 0 5-6M34 15q-5 0-5-6M14 28h5v5h-5z"
  :dress     => "M17 21h14M20 26l-3 13M28 26l3 13M24 26v14"
  :sleepsuit => "M24 13h.1M24 18h.1M24 23h.1M14 39h8M26 39h8"
}

pub view Garment(kind: Kind, color: Color, ...svg) {
  <svg class="garment" viewBox="0 0 48 48" aria-hidden="true" data-cloth={color.name} ...>
    <path class="cloth" d={outline(kind)}/>
    <path d={stitching(kind)}/>
  </svg>
}
