.segmented { align-self: start; }
.period { display: grid; line-height: 1.3; white-space: normal; }
