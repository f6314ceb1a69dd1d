# The next release. It renames BEDSIDE and CBC, withdraws BLEED, moves GAS to the bedside, splits
# LAC in two and adds TROP.
release 2027

code LAB Laboratory test
code BLOOD Blood test
  parent LAB
code URINE Urine test
  parent LAB
code POC Point-of-care test
  parent LAB

code FBC Full blood count
  parent BLOOD
code GAS Blood gases
  parent BLOOD
  parent POC
code LAC-LAB Lactate, by analyzer
  parent BLOOD
code LAC-METER Lactate, by meter
  parent BLOOD
  parent POC
code GLU-LAB Glucose, by analyzer
  parent BLOOD
code GLU-METER Glucose, by meter
  parent BLOOD
  parent POC
code TROP Troponin
  parent BLOOD
code DIP Urine dipstick
  parent URINE
  parent POC

retired BEDSIDE Bedside test
  replacement POC
retired BLEED Bleeding time
retired CBC Complete blood count
  replacement FBC
retired GLU Glucose, by any method
  replacement GLU-LAB
  replacement GLU-METER
retired LAC Lactate
  replacement LAC-LAB
  replacement LAC-METER
