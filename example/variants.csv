variant,positions,part
full,,
lite,U1,DNP
lite,R3-R4,RC0603-22K
