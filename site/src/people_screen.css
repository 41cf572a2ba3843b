.badge, fieldset label { text-transform: capitalize }
fieldset small { text-transform: none }
