# Building Defects in Trade Order

An HTTP service that turns inspectors' defect lists into jobs for building trades.
