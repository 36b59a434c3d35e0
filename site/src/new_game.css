@variant phone, sideways {
  fieldset { font-size: 0.875rem }
}

label strong { display: block }

/* These share a row, so that Start stays in view. The blurb's height keeps them still under a finger. */
.head-starts { display: flex; flex-wrap: wrap; justify-content: space-between; gap: 0.3rem 0.5rem }
.head-starts label { display: flex; align-items: center; gap: 0.35rem }
.head-start-blurb { min-height: 2lh }
