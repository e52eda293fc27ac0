.segmented { align-self: start; }
.period small { font-weight: 400; }
.period { display: grid; line-height: 1.3; white-space: normal; }
