ГM«4€Ґe§ФЭMu,лR_snґA©1–й сшdКCRр