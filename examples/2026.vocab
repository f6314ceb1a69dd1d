# An invented vocabulary of laboratory tests.
release 2026

code LAB Laboratory test
code BLOOD Blood test
  parent LAB
code URINE Urine test
  parent LAB
code BEDSIDE Bedside test
  parent LAB

code CBC Complete blood count
  parent BLOOD
code BLEED Bleeding time
  parent BLOOD
code GAS Blood gases
  parent BLOOD
code LAC Lactate
  parent BLOOD
code GLU-LAB Glucose, by analyzer
  parent BLOOD
code GLU-METER Glucose, by meter
  parent BLOOD
  parent BEDSIDE
code DIP Urine dipstick
  parent URINE
  parent BEDSIDE

retired GLU Glucose, by any method
  replacement GLU-LAB
  replacement GLU-METER
