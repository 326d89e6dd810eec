# Experience mod worksheets

An HTTP service that computes employers' experience mods from three years of payroll and claims.
