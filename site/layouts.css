/* The page's five layouts, of which every size has exactly one.

                       width up to 560   up to 900      more
   height up to 500    phone             sideways       sideways
          up to 840    phone             small-window   wide
          more         phone             tablet         wide

   A phone and a tablet have one column. The others have the map and the forecast beside the planet.

   A plain rule is for wide. A style sheet changes it for other layouts by their names, as in
   `@variant phone, tablet { … }`, which the build turns into media queries. */
@custom-variant phone (@media (width <= 560px));
@custom-variant tablet (@media (560px < width <= 900px) and (height > 840px));
@custom-variant small-window (@media (560px < width <= 900px) and (500px < height <= 840px));
@custom-variant sideways (@media (width > 560px) and (height <= 500px));

/* These are the tightest parts of two layouts, whose rules apply too. */
@custom-variant short-phone { @variant phone { @media (height <= 760px) { @slot; } } }
@custom-variant narrow-small-window { @variant small-window { @media (width <= 720px) { @slot; } } }

/* In any layout, this is where the header has no room for two badges side by side. */
@custom-variant narrow-header (@media (width <= 1000px));
