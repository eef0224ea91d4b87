# Calibration Draft Desk

An HTTP service, on Postgres, where technicians keep calibration drafts for multichannel data
loggers. SPEC.md describes it.
