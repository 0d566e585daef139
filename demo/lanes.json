{
  "lanes": [
    { "team": "Billing", "layers": ["hardening", "crm", "billing-portal", "softphone", "windows-11"] },
    { "team": "Sales", "layers": ["vc-runtime", "crm", "softphone", "windows-11"] },
    { "team": "Quality", "layers": ["recorder", "softphone", "crm", "windows-11"] }
  ]
}
