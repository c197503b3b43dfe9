.timecodes { display: grid; font-size: 12px; font-variant-numeric: tabular-nums; line-height: 1.4 }
.timecodes span { min-height: 1lh; overflow: hidden; text-overflow: ellipsis }
